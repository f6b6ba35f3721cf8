// What the camera file and the defect list have in common: lines of words, comments and areas.
import ./geometry { Coordinate, Rect }

pub table Problem       | message: LogLine {
  not_an_amplifier      | "expected: amplifier NAME X Y CORNER"
  unknown_keyword       | "expected: bad X Y, protect X Y, or guide NAME RANK X Y"
  not_a_defect          | "expected: bad X Y, or protect X Y"
  not_a_box             | "expected: guide NAME RANK X Y"
  bad_rank              | "expected a rank from 1 to 65535"
  bad_span              | "expected a number from 0 to 65535, or a range such as 10-19"
  backward_span         | "a range has to go from low to high"
  bad_corner            | "expected lower-left, lower-right, upper-left or upper-right"
  repeated_name         | "an earlier amplifier has this name"
  repeated_box_name     | "an earlier box has this name"
  overlapping_amplifier | "this overlaps an earlier amplifier"
  too_many_amplifiers   | "a defect file holds at most 255 amplifiers"
  no_amplifiers         | "expected at least one amplifier"
  bad_off_sensor        | "a bad pixel here isn't on any amplifier"
  area_off_sensor       | "none of this area is on an amplifier"
  other_line_break      | "a line has to end with LF or CR LF, and not with CR alone or another break"
  truncated             | "the list may have been cut short, since it doesn't end with LF"
}

pub data InvalidLine { number: Int, problem: Problem }

// A line's words are those that come before any comment.
pub spec fn words_in(line: [u8]) -> List<List<u8>> { line.cut('#').0.word_list() }

// The word is a number such as "7", or a range such as "7-9".
spec fn spells_span(word: [u8], low: Int, high: Int) -> Bool {
  (word.parse_digits(10) == low and high == low) or any dash, byte in word {
    byte == '-'
      and word[..dash].parse_digits(10) == low
      and word[dash + 1..].parse_digits(10) == high
  }
}

pub spec fn spells_area(x: [u8], y: [u8], area: Rect) -> Bool {
  spells_span(x, area.left, area.right) and spells_span(y, area.bottom, area.top)
}

// These are LF, vertical tab, form feed, CR, NEL, and the line and paragraph separators.
fn is_line_break(character: Char) -> Bool {
  character is '\n'..='\r' | '\u{85}' | '\u{2028}' | '\u{2029}'
}

pub fn words(line: Str) -> List<Str> {
  claim if succeeds { result == words_in(line) }

  // An editor may show what follows one of these as a new line, but a comment would swallow it.
  if line.trim().chars.any(each => is_line_break(each)) { fail Problem.other_line_break }
  (content, _) = line.cut('#')
  content.words().list()
}

fn parse_coordinate(word: Str) -> Coordinate {
  number = word.parse_digits(10) else fail Problem.bad_span
  Coordinate.of(number) else fail Problem.bad_span
}

// Reads "7" or "7-9".
fn parse_span(word: Str) -> (Coordinate, Coordinate) {
  claim if succeeds { spells_span(word, result.0, result.1) }

  (first, last) = word.cut('-')
  low = parse_coordinate(first)
  high = parse_coordinate(last else first)
  if low > high { fail Problem.backward_span }
  (low, high)
}

pub fn parse_area(x: Str, y: Str) -> Rect {
  claim if succeeds { spells_area(x, y, result) }

  (left, right) = parse_span(x)
  (bottom, top) = parse_span(y)
  Rect { left, right, bottom, top }
}
