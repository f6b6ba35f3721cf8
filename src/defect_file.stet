// Encodes a defect file. legacy/bpr.h describes the format.
import ./camera { Amplifier, Camera }
import ./geometry { Rect }

pub const slots_per_amplifier = 8
const slot_bytes = 8

// One amplifier's rectangles, in sensor coordinates.
pub type Table = List<Rect> where it.size <= slots_per_amplifier

fn add_table(edit file: List<u8>, amplifier: Amplifier, rects: Table) {
  file.push(u8(rects.size))
  for rect in rects {
    own = amplifier.to_own(rect)
    for edge in [own.left, own.right, own.bottom, own.top] { file.put_be16(u16(edge)) }
  }

  file.grow_by((slots_per_amplifier - rects.size) * slot_bytes, 0)
}

pub fn encode(camera: Camera, tables: [Table]) -> List<u8> {
  require tables.size == camera.amplifiers.size

  var file = concat(["BPR1", [u8(camera.amplifiers.size)]])
  for index, amplifier in camera.amplifiers { add_table(edit file, amplifier, tables[index]) }
  file
}
