// The cameras and lists that the commands' tests share.
import server/scenarios { write_file }
import ../camera { Camera }
import ../defects { Defects }
import ../geometry { Rect }

pub const one_strip = "amplifier A 0-49 0-9 lower-left"
pub const two_strips = "amplifier A 0-49 0-9 lower-left\namplifier B 50-99 0-9 upper-right"
pub const two_squares = "amplifier A 0-49 0-49 lower-left\namplifier B 50-99 0-49 upper-right"
pub const tall_amplifier = "amplifier A 0-511 0-2047 lower-left"

// Nine of these are on A, and the cheapest two to join have a protected pixel between them.
pub const tonight = """
  bad 48-51 45
  bad 1 1
  bad 3 1
  protect 2 0-2
  bad 10 10
  bad 10 13
  bad 20 20
  bad 25 25
  bad 30 30
  bad 35 35

  """

// Nine separate bad pixels on each of the two squares, all in a protected area.
pub fn crowded_list() -> Text {
  "protect 0-99 0-49\n" + List.filled_by(9, i => "bad {i} {i}\nbad {50 + i} {i}\n").join("")
}

// The row of nine below leaves room for vega or deneb, but not both.
pub const three_stars = "guide altair 10 15-19 4-6\nguide deneb 2 14-44 4-6\nguide vega 1 0-14 4-6"

// Lists these lines, and nine bad pixels in a row, of which two have to be joined.
pub fn write_row_of_nine(lines: Str, camera: Str = one_strip) {
  row = [0, 2, 5, 9, 14, 20, 27, 35, 44].map(x => "bad {x} 5\n").join("")
  write_inputs(camera, "{lines}\n{row}")
}

pub fn write_inputs(camera: Str, list: Str) {
  write_file("camera", camera)
  write_file("list", list)
}

fn spans(area: Rect) -> Text { "{area.left}-{area.right} {area.bottom}-{area.top}" }

pub fn write_generated(camera: Camera, defects: Defects) {
  amplifiers =
    camera.amplifiers.map(each => "amplifier {each.name} {spans(each.area)} {each.corner.word}")
  bad = defects.bad.map(area => "bad {spans(area)}")
  protected = defects.protected.map(area => "protect {spans(area)}")
  guides = defects.boxes.map(box => "guide {box.name} {box.rank} {spans(box.area)}")
  write_inputs(amplifiers.join("\n"), (protected + guides + bad).join("\n") + "\n")
}
