// The replacement for the old C writer.
import ./camera { Camera }
import ./cover
import ./defect_file { Table, slots_per_amplifier }
import ./defects { Defects }

// The amplifiers that have too few slots to mask their bad pixels and spare their protected ones.
pub data TooFewSlots { amplifiers: List<Text> }

pub fn make_file(camera: Camera, defects: Defects) -> List<u8> {
  var tables = List<Table>(), crowded = List<Text>()
  for amplifier in camera.amplifiers {
    match cover.choose(amplifier.area, defects, slots_per_amplifier) {
      some(rects) => tables.push(rects.sorted())
      none => crowded.push(amplifier.name)
    }
  }

  if not crowded.is_empty() { fail TooFewSlots { amplifiers: crowded } }
  defect_file.encode(camera, tables)
}
