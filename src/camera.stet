// A camera's sensor is divided among amplifiers, and each reads out from a corner of its own.
import ./geometry { Rect }
import ./syntax { InvalidLine, Problem }

pub table Corner | word: Str     | is_right: Bool | is_upper: Bool {
  lower_left     | "lower-left"  | false          | false
  lower_right    | "lower-right" | true           | false
  upper_left     | "upper-left"  | false          | true
  upper_right    | "upper-right" | true           | true
}

// `area` is in sensor coordinates.
pub data Amplifier { name: Text, area: Rect, corner: Corner }

// A defect file counts its amplifiers in one byte.
pub const max_amplifiers = 255

// The amplifiers are in the order of a defect file's tables.
pub data Camera { amplifiers: List<Amplifier> } where 1 <= amplifiers.size <= max_amplifiers

fn parse_amplifier(words: [Str]) -> Amplifier {
  ["amplifier", name, x, y, corner_word] = words else fail Problem.not_an_amplifier
  area = syntax.parse_area(x, y)
  corner = Corner.all.first_where(each => each.word == corner_word) else fail Problem.bad_corner
  Amplifier { name, area, corner }
}

// Reads lines such as "amplifier A 0-1023 0-2047 lower-left".
pub fn Camera.parse(text: Str) -> Camera {
  // No pixel belongs to two amplifiers, so none is counted twice.
  claim if succeeds {
    every i, one in result.amplifiers {
      every j in 0..i { not result.amplifiers[j].area.overlaps(one.area) }
    }
  }

  var amplifiers = List<Amplifier>()
  syntax.each_line(text, words => {
    new = parse_amplifier(words)
    if amplifiers.size == max_amplifiers { fail Problem.too_many_amplifiers }
    if amplifiers.any(other => other.name == new.name) { fail Problem.repeated_name }
    if amplifiers.any(other => other.area.overlaps(new.area)) { fail Problem.overlapping_amplifier }
    amplifiers.push(new)
  })

  if amplifiers.is_empty() { fail InvalidLine { number: 1, problem: :no_amplifiers } }
  Camera { amplifiers }
}
