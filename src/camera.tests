import ./samples { rect }

test "a camera keeps its amplifiers in order" {
  camera =
    Camera.parse("# guider\namplifier B 10-19 0-4 upper-right\n\namplifier A 0-9 0-4 lower-left")
  expect camera.amplifiers == [
    Amplifier { name: "B", area: rect(10, 19, 0, 4), corner: :upper_right },
    Amplifier { name: "A", area: rect(0, 9, 0, 4), corner: :lower_left },
  ]
}

fn second(line: Str) -> Camera {
  Camera.parse("amplifier A 0-9 0-9 lower-left\namplifier {line}")
}

test "a mistake in a camera is reported with its line" {
  expect second("B 10-19 0-9") fails InvalidLine { number: 2, problem: :not_an_amplifier }
  expect second("B 10-19 0-9 middle") fails InvalidLine { problem: :bad_corner, .. }
  expect second("A 10-19 0-9 lower-left") fails InvalidLine { problem: :repeated_name, .. }
  expect second("B 9-19 9-19 lower-left") fails InvalidLine { problem: :overlapping_amplifier, .. }
}

fn strips(count: Size) -> Text {
  List.filled_by(count, i => "amplifier A{i} {i} 0-9 lower-left\n").join("")
}

expect Camera.parse(strips(0)) fails InvalidLine { problem: :no_amplifiers, .. }
expect Camera.parse(strips(255)).amplifiers.size == 255
expect Camera.parse(strips(256)) fails InvalidLine { number: 256, problem: :too_many_amplifiers }
