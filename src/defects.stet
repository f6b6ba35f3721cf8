// The operators' list of bad pixels and protected areas.
import ./camera { Camera }
import ./geometry { Rect, covers }
import ./syntax { InvalidLine, Problem, spells_area, words_in }

// Both are in sensor coordinates, and any of them may overlap.
pub data Defects { bad: List<Rect> = [], protected: List<Rect> = [] }

// The line has just this keyword, and then this area.
spec fn lists(line: [u8], keyword: [u8], area: Rect) -> Bool {
  words = words_in(line)
  words.size == 3 and words[0] == keyword and spells_area(words[1], words[2], area)
}

spec fn Defects.has_line(self, line: [u8]) -> Bool {
  words_in(line).size == 0
    or (any area in @bad { lists(line, "bad", area) })
    or (any area in @protected { lists(line, "protect", area) })
}

// No line is dropped or misread, and no area is made up.
pub spec fn Defects.are_listed_in(self, lines: [Str]) -> Bool {
  (every line in lines { @has_line(line) })
    and (every area in @bad {
      any line in lines { lists(line, "bad", area) }
    })
    and (every area in @protected {
      any line in lines { lists(line, "protect", area) }
    })
}

pub spec fn Defects.are_on(self, camera: Camera) -> Bool {
  every x: Int, y: Int {
    if covers(@bad, x, y) { camera.has(x, y) }
  }
}

fn Defects.add_line(edit self, line: Str, sensor: [Rect]) {
  match syntax.words(line) {
    [] => {}
    ["bad", x, y] => {
      area = syntax.parse_area(x, y)
      if not area.without(sensor).is_empty() { fail Problem.bad_off_sensor }
      @bad.push(area)
    }
    ["protect", x, y] => {
      area = syntax.parse_area(x, y)
      if area.clip(sensor).is_empty() { fail Problem.protected_off_sensor }
      @protected.push(area)
    }
    else => fail Problem.not_a_defect
  }
}

// Reads lines such as "bad 17 0-2047" and "protect 500-599 500-599".
pub fn Defects.parse(text: Str, camera: Camera) -> Defects {
  claim if succeeds { result.are_listed_in(text.lines()) and result.are_on(camera) }

  sensor = camera.amplifiers.map(amplifier => amplifier.area)
  var defects = Defects {}
  lines = text.lines()
  for index, line in lines {
    invariant defects.are_listed_in(lines[..index]) and defects.are_on(camera)

    defects.add_line(line, sensor) catch problem { fail InvalidLine { number: index + 1, problem } }
  }

  defects
}
