// A camera's sensor is divided among amplifiers, and each reads out from a corner of its own.
import ./geometry { Rect }
import ./syntax { InvalidLine, Problem, spells_area, words_in }

pub table Corner | word: Str     | is_right: Bool | is_upper: Bool {
  lower_left     | "lower-left"  | false          | false
  lower_right    | "lower-right" | true           | false
  upper_left     | "upper-left"  | false          | true
  upper_right    | "upper-right" | true           | true
}

// `area` is in sensor coordinates.
pub data Amplifier { name: Text, area: Rect, corner: Corner }

// A pixel's own coordinates are its distances from the amplifier's readout corner.
spec fn Amplifier.own_x(self, x: Int) -> Int {
  (x - if @corner is :lower_left | :upper_left { @area.left } else { @area.right }).abs()
}

spec fn Amplifier.own_y(self, y: Int) -> Int {
  (y - if @corner is :lower_left | :lower_right { @area.bottom } else { @area.top }).abs()
}

// Converts a rectangle from the sensor's coordinates to this amplifier's own.
pub fn Amplifier.to_own(self, rect: Rect) -> Rect {
  require @area.contains(rect)
  claim every x: Int, y: Int {
    if @area.has(x, y) { result.has(@own_x(x), @own_y(y)) == rect.has(x, y) }
  }

  claim @to_sensor(result) == rect

  Rect {
    left: if @corner.is_right { @area.right - rect.right } else { rect.left - @area.left },
    right: if @corner.is_right { @area.right - rect.left } else { rect.right - @area.left },
    bottom: if @corner.is_upper { @area.top - rect.top } else { rect.bottom - @area.bottom },
    top: if @corner.is_upper { @area.top - rect.bottom } else { rect.top - @area.bottom },
  }
}

// Converts a rectangle back, or returns none if it would cross this amplifier's boundary.
pub fn Amplifier.to_sensor(self, own: Rect) -> Rect? {
  claim (result is not none) == (own.right < @area.width() and own.top < @area.height())
  claim if result is some(rect) { @area.contains(rect) }

  if own.right >= @area.width() or own.top >= @area.height() { return none }
  Rect {
    left: if @corner.is_right { @area.right - own.right } else { @area.left + own.left },
    right: if @corner.is_right { @area.right - own.left } else { @area.left + own.right },
    bottom: if @corner.is_upper { @area.top - own.top } else { @area.bottom + own.bottom },
    top: if @corner.is_upper { @area.top - own.bottom } else { @area.bottom + own.top },
  }
}

// A defect file counts its amplifiers in one byte.
pub const max_amplifiers = 255

// The amplifiers are in the order of a defect file's tables.
pub data Camera { amplifiers: List<Amplifier> } where 1 <= amplifiers.size <= max_amplifiers

pub spec fn Camera.has(self, x: Int, y: Int) -> Bool {
  any amplifier in @amplifiers { amplifier.area.has(x, y) }
}

pub spec fn Camera.has_no_overlap(self) -> Bool {
  every i, one in @amplifiers {
    every j in 0..i { not @amplifiers[j].area.overlaps(one.area) }
  }
}

spec fn describes(line: [u8], amplifier: Amplifier) -> Bool {
  words = words_in(line)
  words.size == 5
    and words[0] == "amplifier"
    and words[1] == amplifier.name
    and spells_area(words[2], words[3], amplifier.area)
    and words[4] == match amplifier.corner {
      :lower_left => "lower-left"
      :lower_right => "lower-right"
      :upper_left => "upper-left"
      :upper_right => "upper-right"
    }
}

// There's an amplifier for each line that has any words, in the same order.
pub spec fn are_described_by(amplifiers: [Amplifier], lines: [Str]) -> Bool {
  described = lines.filter(line => words_in(line).size > 0)
  described.size == amplifiers.size
    and every index, line in described { describes(line, amplifiers[index]) }
}

fn parse_amplifier(words: [Str]) -> Amplifier {
  ["amplifier", name, x, y, corner_word] = words else fail Problem.not_an_amplifier
  area = syntax.parse_area(x, y)
  corner = Corner.all.first_where(each => each.word == corner_word) else fail Problem.bad_corner
  Amplifier { name, area, corner }
}

fn add_line(edit amplifiers: List<Amplifier>, line: Str) {
  words = syntax.words(line)
  if words.is_empty() { return }

  new = parse_amplifier(words)
  if amplifiers.size == max_amplifiers { fail Problem.too_many_amplifiers }
  if amplifiers.any(other => other.name == new.name) { fail Problem.repeated_name }
  if amplifiers.any(other => other.area.overlaps(new.area)) { fail Problem.overlapping_amplifier }
  amplifiers.push(new)
}

// Reads lines such as "amplifier A 0-1023 0-2047 lower-left".
pub fn Camera.parse(text: Str) -> Camera {
  claim if succeeds { are_described_by(result.amplifiers, text.lines()) }

  // No pixel belongs to two amplifiers, so none is counted twice.
  claim if succeeds { result.has_no_overlap() }

  var amplifiers = List<Amplifier>()
  lines = text.lines()
  for index, line in lines {
    invariant are_described_by(amplifiers, lines[..index])

    add_line(edit amplifiers, line) catch problem {
      fail InvalidLine { number: index + 1, problem }
    }
  }

  if amplifiers.is_empty() { fail InvalidLine { number: 1, problem: :no_amplifiers } }
  Camera { amplifiers }
}
