// Encodes a defect file. legacy/bpr.h describes the format.
import ./camera { Amplifier, Camera }
import ./file_format {
  Edges, edges_at, is_loadable, slot_edges, table_masks, table_start, used_slots,
}
import ./geometry { Rect, covers }

pub const slots_per_amplifier = 8
const slot_bytes = 8

// One amplifier's rectangles, in sensor coordinates.
pub type Table = List<Rect> where it.size <= slots_per_amplifier

// A slot with these edges masks exactly this rectangle.
spec fn stands_for(edges: Edges, amplifier: Amplifier, rect: Rect) -> Bool {
  edges.x0 <= edges.x1
    and edges.y0 <= edges.y1
    and every x: Int, y: Int { edges.masks(amplifier, x, y) == rect.has(x, y) }
}

spec fn holds_table(file: [u8], start: Int, amplifier: Amplifier, rects: [Rect]) -> Bool {
  used_slots(file, start) == rects.size
    and every slot, rect in rects { stands_for(slot_edges(file, start, slot), amplifier, rect) }
}

fn add_slot(edit file: List<u8>, amplifier: Amplifier, rect: Rect) {
  require amplifier.area.contains(rect)
  claim file.size == old file.size + slot_bytes and (old file).is_prefix_of(file)
  claim stands_for(edges_at(file, old file.size), amplifier, rect)

  own = amplifier.to_own(rect)
  file.put_be16(u16(own.left))
  file.put_be16(u16(own.right))
  file.put_be16(u16(own.bottom))
  file.put_be16(u16(own.top))
}

fn add_table(edit file: List<u8>, amplifier: Amplifier, rects: Table) {
  require every rect in rects { amplifier.area.contains(rect) }
  claim file.size == old file.size + 1 + slots_per_amplifier * slot_bytes
  claim (old file).is_prefix_of(file) and holds_table(file, old file.size, amplifier, rects)

  file.push(u8(rects.size))
  for slot, rect in rects {
    invariant file.size == old file.size + 1 + slot * slot_bytes and (old file).is_prefix_of(file)

    add_slot(edit file, amplifier, rect)
  }

  file.grow_by((slots_per_amplifier - rects.size) * slot_bytes, 0)
}

pub fn encode(camera: Camera, tables: [Table]) -> List<u8> {
  require tables.size == camera.amplifiers.size
  require every index, rects in tables {
    every rect in rects { camera.amplifiers[index].area.contains(rect) }
  }

  claim is_loadable(camera, result)
  claim every index, amplifier in camera.amplifiers {
    every x: Int, y: Int {
      table_masks(result, index, amplifier, x, y) == covers(tables[index], x, y)
    }
  }

  var file = concat(["BPR1", [u8(camera.amplifiers.size)]])
  for index, amplifier in camera.amplifiers {
    invariant file.size == table_start(index)
    invariant every done in 0..index {
      holds_table(file, table_start(done), camera.amplifiers[done], tables[done])
    }

    add_table(edit file, amplifier, tables[index])
  }

  file
}
