// Reads what the commands print and save, and spells out their refusals.
import server/scenarios { CommandResult, read_file_bytes }
import ../camera { Camera }
import ../geometry { Rect }
import ../legacy { Mask }
import ../samples { rect }

pub fn failure(exit_code: u8, message: Str) -> CommandResult {
  CommandResult { exit_code, stderr: "badpix: {message}\n" }
}

pub fn too_crowded(amplifiers: Str) -> CommandResult {
  failure(
    1,
    "8 rectangles can't mask every bad pixel and spare the protected areas in: {amplifiers}",
  )
}

pub fn saved_mask(camera: Camera) -> Mask {
  Mask.load(camera, read_file_bytes("out") else panic("write saved nothing"))
}

// Returns each line with single spaces between its cells.
pub fn printed_rows(stdout: Str) -> List<Text> {
  stdout.lines().map(line => line.words().list().join(" "))
}

// A row of write's table of rectangles. `spans` is the area on the sensor, as it was printed.
pub data Listed { amplifier: Text, spans: Text, area: Rect, good_pixels: Text }

pub fn listed_rects(stdout: Str) -> List<Listed> {
  stdout.cut_text("\n\n").0.lines()[1..].map(row => {
    [amplifier, x, y, _, _, good_pixels] =
      row.words().list() else panic("a rectangle's row has six cells")
    Listed { amplifier, spans: "{x} {y}", area: parse_area(x, y), good_pixels }
  })
}

fn parse_area(x: Str, y: Str) -> Rect {
  edges = [x, y].flat_map(span => {
    (low, high) = span.cut('-')
    [low, high else low].map(number => number.to_int() else panic("a span is numbers"))
  })

  rect(edges[0], edges[1], edges[2], edges[3])
}
