// What a defect file means to the guider, as legacy/bpr.h describes it. This is only for claims, so
// it shares no code and no constant with the encoder.
import ./camera { Amplifier, Camera }

// A slot's four numbers, which are in its amplifier's own coordinates.
pub spec data Edges { x0: Int, x1: Int, y0: Int, y1: Int }

spec fn byte_at(file: [u8], at: Int) -> Int { Int(file.get(at) else 0) }
spec fn number_at(file: [u8], at: Int) -> Int { 256 * byte_at(file, at) + byte_at(file, at + 1) }

pub spec fn edges_at(file: [u8], at: Int) -> Edges {
  Edges {
    x0: number_at(file, at),
    x1: number_at(file, at + 2),
    y0: number_at(file, at + 4),
    y1: number_at(file, at + 6),
  }
}

// Where the table of the amplifier at this position begins.
pub spec fn table_start(index: Int) -> Int { 5 + 65 * index }

pub spec fn used_slots(file: [u8], start: Int) -> Int { byte_at(file, start) }

pub spec fn slot_edges(file: [u8], start: Int, slot: Int) -> Edges {
  edges_at(file, start + 1 + 8 * slot)
}

spec fn is_loadable_table(file: [u8], start: Int) -> Bool {
  used_slots(file, start) <= 8 and every slot in 0..used_slots(file, start) {
    edges = slot_edges(file, start, slot)
    edges.x0 <= edges.x1 and edges.y0 <= edges.y1
  }
}

// The old reader refuses any other file.
pub spec fn is_loadable(camera: Camera, file: [u8]) -> Bool {
  file.size == table_start(camera.amplifiers.size)
    and file[..4] == "BPR1".bytes
    and file[4] == camera.amplifiers.size
    and every index in 0..camera.amplifiers.size { is_loadable_table(file, table_start(index)) }
}

// x and y are in sensor coordinates. A slot that's too large masks pixels beyond its amplifier.
pub spec fn Edges.masks(self, amplifier: Amplifier, x: Int, y: Int) -> Bool {
  area = amplifier.area
  is_from_left = amplifier.corner is :lower_left | :upper_left
  is_from_bottom = amplifier.corner is :lower_left | :lower_right
  own_x = if is_from_left { x - area.left } else { area.right - x }
  own_y = if is_from_bottom { y - area.bottom } else { area.top - y }
  @x0 <= own_x <= @x1 and @y0 <= own_y <= @y1
}

pub spec fn table_masks(file: [u8], index: Int, amplifier: Amplifier, x: Int, y: Int) -> Bool {
  any slot in 0..used_slots(file, table_start(index)) {
    slot_edges(file, table_start(index), slot).masks(amplifier, x, y)
  }
}

pub spec fn masks(camera: Camera, file: [u8], x: Int, y: Int) -> Bool {
  any index, amplifier in camera.amplifiers { table_masks(file, index, amplifier, x, y) }
}
