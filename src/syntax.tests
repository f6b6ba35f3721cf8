import ./camera { Camera }
import ./defects { Defects }
import ./samples { one_amplifier, pixel, small_sensor }

// These force a new line, according to Unicode's line breaking rules (UAX #14).
const line_endings: List<Text> = [
  "\n",
  "\r\n",
  "\r",
  "\u{b}",
  "\u{c}",
  "\u{85}",
  "\u{2028}",
  "\u{2029}",
]

type Ending = Int where 0 <= it < 8
data Layout { ending: Ending, has_comment: Bool }
type Layouts = List<Layout> where 1 <= it.size <= 6

fn lay_out(layouts: [Layout], content: fn(Int) -> Text) -> Text {
  var text = ""
  for index, layout in layouts {
    comment = if layout.has_comment { " # é" } else { "" }
    text.add("{content(index)}{comment}{line_endings[layout.ending]}")
  }

  text
}

fn has_usual_endings(layouts: [Layout]) -> Bool {
  layouts.all(layout => line_endings[layout.ending].ends_with("\n"))
}

test "however its lines end, a list is read in full or refused" (layouts: Layouts) {
  text = lay_out(layouts, index => "bad {index} 0")
  defects = Defects.parse(text, one_amplifier(small_sensor)) catch _ {
    expect not has_usual_endings(layouts)
    return
  }

  expect defects.bad == List.filled_by(layouts.size, index => pixel(index, 0))
}

test "however its lines end, a camera is read in full or refused" (layouts: Layouts) {
  text = lay_out(layouts, index => "amplifier A{index} {index} 0 lower-left")
  camera = Camera.parse(text) catch _ {
    expect not has_usual_endings(layouts)
    return
  }

  expect camera.amplifiers.size == layouts.size
}

test "a comment may hold any character that doesn't end a line" (character: Char) {
  if line_endings.has("{character}") { return }
  expect words("bad 1 1 # a{character}b") == ["bad", "1", "1"]
}
