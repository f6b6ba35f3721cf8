import sim
import ./samples { Corners, one_amplifier, pixel, pixels, rect }
import ./syntax { InvalidLine }

// A and B touch, and there's a gap between B and C.
fn parse(text: Str) -> Defects {
  camera = Camera.parse("""
    amplifier A 0-9 0-9 lower-left
    amplifier B 10-19 0-9 lower-right
    amplifier C 22-29 0-9 lower-right
    """)
  Defects.parse(text, camera)
}

test "a list has pixels, ranges and comments" {
  expect parse("\u{feff}bad 3 4 # hot\r\n\n  protect\t1-2 0-9\nbad 0-19 7\n")
    == Defects { bad: [pixel(3, 4), rect(0, 19, 7, 7)], protected: [rect(1, 2, 0, 9)] }
  expect parse("\n") == Defects {}
}

test "a list that doesn't end with LF was cut short" {
  expect parse(each("", "\u{feff}", " ", "# tonight", "bad 1 1\r")) fails InvalidLine {
    number: 1,
    problem: :truncated,
  }

  expect parse("bad 1 1\n\n{each("bad 2 2", "#", " ", "\r")}") fails InvalidLine {
    number: 3,
    problem: :truncated,
  }
}

test "another mistake comes before a list that was cut short" {
  expect parse("bad 1 1\nbad 2") fails InvalidLine { number: 2, problem: :not_a_defect }
  expect parse("hot 1 1\nbad 2 2") fails InvalidLine { number: 1, problem: :unknown_keyword }
}

test "a mistake in a list is reported with its line" {
  expect parse("# tonight\n\nhot 1 1") fails InvalidLine { number: 3, problem: :unknown_keyword }
  expect parse("bad 1 1 1") fails InvalidLine { problem: :not_a_defect, .. }
  expect parse("protect 1") fails InvalidLine { problem: :not_a_defect, .. }
  expect parse("bad 5-4 1") fails InvalidLine { problem: :backward_span, .. }
}

test "a comment can't swallow the lines after a lone carriage return" {
  text = each("# tonight\rbad 1 1\r", "bad 1 1 # hot\rbad 2 2\n", "bad 1 1\rbad 2 2")
  expect parse(text) fails InvalidLine { number: 1, problem: :other_line_break }
  expect parse("bad 1 1 # hot\r\r\nbad 2 2\r\n").bad == [pixel(1, 1), pixel(2, 2)]
}

test "a comment can't swallow the line after a Unicode line separator" {
  expect parse("# tonight\u{2028}bad 1 1\n") fails InvalidLine {
    number: 1,
    problem: :other_line_break,
  }
}

test "a coordinate is digits that fit in 16 bits" {
  word = each("-1", "1-", "1-2-3", "+1", "1.5", "65536", "99999999999999999999999")
  expect parse("bad 1 {word}") fails InvalidLine { problem: :bad_span, .. }
}

test "a bad pixel has to be on an amplifier" {
  line = each("bad 0 10", "bad 0 5-10", "bad 19-22 0")
  expect parse(line) fails InvalidLine { problem: :bad_off_sensor, .. }
}

test "a protected area may span a gap or an edge, but can't miss the sensor" {
  expect parse("protect 15-40 0-20\n").protected == [rect(15, 40, 0, 20)]
  expect parse("protect 20-21 0-9") fails InvalidLine { problem: :area_off_sensor, .. }
}

test "a guide box has a name, a rank and an area, which may overlap anything" {
  expect parse(
    "guide vega 65535 15-40 0-20\nbad 16 1\nguide Vega 01 16 1 # faint\nguide A 1 16 1\n"
  ).boxes
    == [
      GuideBox { name: "vega", rank: 65_535, area: rect(15, 40, 0, 20) },
      GuideBox { name: "Vega", rank: 1, area: pixel(16, 1) },
      GuideBox { name: "A", rank: 1, area: pixel(16, 1) },
    ]
}

test "a rank is digits from 1 to 65535" {
  word = each("0", "65536", "-1", "+1", "1.0", "1-2", "first", "99999999999999999999999")
  expect parse("guide vega {word} 1 1") fails InvalidLine { number: 1, problem: :bad_rank }
}

test "a mistake in a guide box is reported with its line" {
  line = each("guide", "guide vega 1 1", "guide alpha lyrae 1 1 1", "guide #1 1 1 1")
  expect parse("bad 1 1\n{line}") fails InvalidLine { number: 2, problem: :not_a_box }
  expect parse("guide vega 1 5-4 1") fails InvalidLine { problem: :backward_span, .. }
  expect parse("guide vega 1 20-21 0-9") fails InvalidLine { problem: :area_off_sensor, .. }
}

test "two boxes can't share a name, even if they're the same" {
  again = each("guide vega 1 1 1", "guide vega 2 5 5")
  expect parse("guide vega 1 1 1\nguide deneb 1 1 1\n{again}") fails InvalidLine {
    number: 3,
    problem: :repeated_box_name,
  }
}

// Writes a line in any of the ways that an operator might.
fn any_spelling(keyword: Str, area: Rect) -> Text {
  spans = [(area.left, area.right), (area.bottom, area.top)].map(((low, high)) => {
    if low == high and Sim.below(2) == 0 { "{low}" } else { "{low.zero_pad(Sim.below(7))}-{high}" }
  })

  words = [copy keyword, spans[0], spans[1]].join(sim.one_of([" ", "\t", "   "]))
  before = sim.one_of(["", " ", "\n", "# bad 0 0\n"])
  after = sim.one_of(["\n", "\r\n", "#\n", " # protect 0 0 # é\r\n"])
  "{before}{words}{after}"
}

test "every list without a mistake is accepted" (
  bad: List<Rect>,
  protected: List<Rect>,
  ranked: List<(Rank, Rect)>,
) {
  boxes = List.filled_by(ranked.size, i => GuideBox {
    name: "α{i}",
    rank: ranked[i].0,
    area: ranked[i].1,
  })

  var lines = bad.map(area => any_spelling("bad", area))
  lines += protected.map(area => any_spelling("protect", area))
  lines += boxes.map(box => any_spelling("guide {box.name} {box.rank}", box.area))
  camera = one_amplifier(rect(0, 65_535, 0, 65_535))
  expect Defects.parse("# tonight\n{lines.join("")}", camera) == Defects { bad, protected, boxes }
}

test "wherever a list is cut, it's refused unless the cut is between lines" (
  areas: [Rect; 3],
  rank: Rank,
) {
  camera = one_amplifier(rect(0, 65_535, 0, 65_535))
  whole = any_spelling("bad", areas[0])
    + any_spelling("protect", areas[1])
    + any_spelling("guide vega {rank}", areas[2])
  for size in 0..=whole.size {
    part = whole.first_bytes(size)
    if part.ends_with("\n") {
      expect Defects.parse(part, camera) succeeds
    } else {
      expect Defects.parse(part, camera) fails InvalidLine { number, .. }
        and number == part.count("\n") + 1
    }
  }
}

test "an area is refused only for its pixels that are off the sensor" (corners: Corners) {
  near = corners.rect()
  area = Rect { ..near, left: near.left + 15, right: near.right + 15 }
  listed = pixels([area])
  sensor = pixels([rect(0, 19, 0, 9), rect(22, 29, 0, 9)])
  if sensor.has_all(listed) {
    expect parse(any_spelling("bad", area)).bad == [area]
  } else {
    expect parse(any_spelling("bad", area)) fails InvalidLine { problem: :bad_off_sensor, .. }
  }

  if sensor.has_any(listed) {
    expect parse(any_spelling("protect", area)).protected == [area]
  } else {
    expect parse(any_spelling("protect", area)) fails InvalidLine { problem: :area_off_sensor, .. }
  }
}
