// The operators' list of bad pixels, protected areas and guide boxes.
import ./camera { Camera }
import ./geometry { Rect, covers }
import ./syntax { InvalidLine, Problem, spells_area, words_in }

// 1 is the most wanted.
pub type Rank = Int where 1 <= it <= 65_535

// The area around a possible guide star, which is protected if it can be.
pub data GuideBox { name: Text, rank: Rank, area: Rect }

// All are in sensor coordinates, and any of them may overlap.
pub data Defects { bad: List<Rect> = [], protected: List<Rect> = [], boxes: List<GuideBox> = [] }

// The line has just this keyword, and then this area.
spec fn lists(line: [u8], keyword: [u8], area: Rect) -> Bool {
  words = words_in(line)
  words.size == 3 and words[0] == keyword and spells_area(words[1], words[2], area)
}

spec fn lists_box(line: [u8], box: GuideBox) -> Bool {
  words = words_in(line)
  words.size == 5
    and words[0] == "guide"
    and words[1] == box.name
    and words[2].parse_digits(10) == box.rank
    and spells_area(words[3], words[4], box.area)
}

spec fn Defects.has_line(self, line: [u8]) -> Bool {
  words_in(line).size == 0
    or (any area in @bad { lists(line, "bad", area) })
    or (any area in @protected { lists(line, "protect", area) })
    or (any box in @boxes { lists_box(line, box) })
}

// No line is dropped or misread, and no area is made up.
pub spec fn Defects.are_listed_in(self, lines: [Str]) -> Bool {
  (every line in lines { @has_line(line) })
    and (every area in @bad {
      any line in lines { lists(line, "bad", area) }
    })
    and (every area in @protected {
      any line in lines { lists(line, "protect", area) }
    })
    and (every box in @boxes {
      any line in lines { lists_box(line, box) }
    })
    and have_distinct_names(@boxes)
}

// So no line gives two boxes, which would count as two stars.
spec fn have_distinct_names(boxes: [GuideBox]) -> Bool {
  every i, box in boxes {
    every j in 0..i { boxes[j].name != box.name }
  }
}

pub spec fn Defects.are_on(self, camera: Camera) -> Bool {
  every x: Int, y: Int {
    if covers(@bad, x, y) { camera.has(x, y) }
  }
}

fn parse_rank(word: Str) -> Rank {
  number = word.parse_digits(10) else fail Problem.bad_rank
  Rank.of(number) else fail Problem.bad_rank
}

fn parse_area_to_spare(x: Str, y: Str, sensor: [Rect]) -> Rect {
  area = syntax.parse_area(x, y)
  if area.clip(sensor).is_empty() { fail Problem.area_off_sensor }
  area
}

fn Defects.add_line(edit self, line: Str, sensor: [Rect], edit box_names: Set<Text>) {
  match syntax.words(line) {
    [] => {}
    ["bad", x, y] => {
      area = syntax.parse_area(x, y)
      if not area.without(sensor).is_empty() { fail Problem.bad_off_sensor }
      @bad.push(area)
    }
    ["protect", x, y] => @protected.push(parse_area_to_spare(x, y, sensor))
    ["guide", name, rank, x, y] => {
      box = GuideBox { name, rank: parse_rank(rank), area: parse_area_to_spare(x, y, sensor) }
      if box_names.has(name) { fail Problem.repeated_box_name }
      box_names.add(name)
      @boxes.push(box)
    }
    ["guide", ..] => fail Problem.not_a_box
    ["bad" | "protect", ..] => fail Problem.not_a_defect
    else => fail Problem.unknown_keyword
  }
}

// Reads lines such as "bad 17 0-2047", "protect 500-599 500-599" and "guide vega 1 0-63 0-63".
pub fn Defects.parse(text: Str, camera: Camera) -> Defects {
  claim if succeeds { result.are_listed_in(text.lines()) and result.are_on(camera) }
  claim if succeeds { text.ends_with("\n") }

  sensor = camera.amplifiers.map(amplifier => amplifier.area)
  var defects = Defects {}, box_names = Set<Text>()
  lines = text.lines()
  for index, line in lines {
    invariant defects.are_listed_in(lines[..index]) and defects.are_on(camera)
    invariant every box in defects.boxes { box_names.has(box.name) }

    defects.add_line(line, sensor, edit box_names) catch problem {
      fail InvalidLine { number: index + 1, problem }
    }
  }

  // This comes last, so that any other mistake is the one that's reported.
  if not text.ends_with("\n") {
    fail InvalidLine { number: max(lines.size, 1), problem: :truncated }
  }

  defects
}
