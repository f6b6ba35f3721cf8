// These tests call the real C code.
import ./camera { Corner }
import ./samples { file_with, one_amplifier, pixel, rect }

// Where the sensor's 101-103 by 210-220 is, in an amplifier that spans 100-499 by 200-799.
table own_place(corner: Corner) -> Rect {
  :lower_left  => rect(1, 3, 10, 20)
  :lower_right => rect(396, 398, 10, 20)
  :upper_left  => rect(1, 3, 579, 589)
  :upper_right => rect(396, 398, 579, 589)
}

test "the old writer counts from the amplifier's readout corner" {
  corner = each(Corner.all)
  camera = one_amplifier(rect(100, 499, 200, 799), corner)
  expect Legacy.write(camera, [rect(101, 103, 210, 220)]) == file_with([[own_place(corner)]])
}

test "the old writer keeps only the part of a defect that's on the amplifier" {
  camera = one_amplifier(rect(0, 9, 0, 9))
  expect Legacy.write(camera, [rect(5, 15, 2, 2), pixel(10, 3)]) == file_with([[rect(5, 9, 2, 2)]])
  expect Legacy.write(camera, []) == file_with([[]])
}

test "the old writer joins a column, but not a row" {
  camera = one_amplifier(rect(0, 9, 0, 9))
  expect Legacy.write(camera, [pixel(1, 1), pixel(1, 2), pixel(2, 2)])
    == file_with([[rect(1, 1, 1, 2), pixel(2, 2)]])
}

test "the old writer stretches its last slot over what doesn't fit" {
  diagonal = List.filled_by(10, i => pixel(i, i))
  expect Legacy.write(one_amplifier(rect(0, 9, 0, 9)), diagonal)
    == file_with([diagonal[..7] + [rect(7, 9, 7, 9)]])
}

// Draws the sensor's 5 by 4 pixels at the origin, with the top row first.
fn picture(mask: Mask) -> Text {
  rows = mask.rows(rect(0, 4, 0, 3)).reversed()
  rows.map(row => row.map(is_masked => if is_masked { "#" } else { "." }).join("")).join(" ")
}

table expected_picture(corner: Corner) -> Str {
  :lower_left  => "..... ..... .##.. ....."
  :lower_right => "..... ..... ...## ....."
  :upper_left  => ".##.. ..... ..... ....."
  :upper_right => "...## ..... ..... ....."
}

test "the old reader puts a slot at the amplifier's readout corner" {
  corner = each(Corner.all)
  mask = Mask.load(one_amplifier(rect(1, 4, 1, 3), corner), file_with([[rect(0, 1, 0, 0)]]))
  expect picture(mask) == expected_picture(corner)
  expect mask.slots(0) == [rect(0, 1, 0, 0)]
}

test "the old reader lets a slot that's too large spill over the boundary" {
  mask =
    Mask.load(one_amplifier(rect(2, 3, 0, 3), :lower_right), file_with([[rect(0, 65_535, 1, 1)]]))
  expect picture(mask) == "..... ..... ####. ....."
}

fn complaint(file: [u8]) -> Text? {
  _ = Mask.load(one_amplifier(rect(0, 9, 0, 9)), file) catch e { return e.message }
  none
}

fn damaged(at: Size, byte: u8) -> List<u8> {
  var file = file_with([[pixel(1, 1)]])
  file[at] = byte
  file
}

test "the old reader refuses a damaged file" {
  expect complaint(file_with([[]])) is none
  expect complaint([]) == "not a BPR file"
  expect complaint(damaged(0, 'X')) == "not a BPR file"
  expect complaint(damaged(4, 2)) == "wrong number of amplifiers"
  expect complaint(file_with([[]])[..69]) == "wrong size"
  expect complaint(damaged(5, 9)) == "too many rectangles"
  expect complaint(damaged(7, 2)) == "backward rectangle"
}
