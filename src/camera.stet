// A camera's sensor is divided among amplifiers, and each reads out from a corner of its own.
import ./geometry { Rect }

pub table Corner | is_right: Bool | is_upper: Bool {
  lower_left     | false          | false
  lower_right    | true           | false
  upper_left     | false          | true
  upper_right    | true           | true
}

// `area` is in sensor coordinates.
pub data Amplifier { name: Text, area: Rect, corner: Corner }

// A defect file counts its amplifiers in one byte.
pub const max_amplifiers = 255

// The amplifiers are in the order of a defect file's tables.
pub data Camera { amplifiers: List<Amplifier> } where 1 <= amplifiers.size <= max_amplifiers
