// The proofs take this module's word for what a file means, so hold it against the real C reader.
import sim
import ./camera { Corner }
import ./legacy { Mask }
import ./samples { Corners, file_with, quadrants, small_sensor }

type Slots = List<Corners> where it.size <= 8

// The slots may be too large for their amplifiers. Those that aren't in use hold junk.
fn generated_file(tables: [Slots; 4]) -> List<u8> {
  file_with(tables.map(slots => slots.map(slot => slot.rect())), filler: 1)
}

test "the old reader masks the pixels that the format says" (
  corners: [Corner; 4],
  tables: [Slots; 4],
) {
  camera = quadrants(corners)
  file = generated_file(tables)
  expect is_accepted(camera, file)
  rows = Mask.load(camera, file).rows(small_sensor)
  claim every y, row in rows {
    every x, is_masked in row { is_masked == masks(camera, file, x, y) }
  }
}

type Damage = truncated | extended | byte_changed

test "the old reader refuses the same files as the format" (
  corners: [Corner; 4],
  tables: [Slots; 4],
) {
  camera = quadrants(corners)
  var file = generated_file(tables)
  expect is_accepted(camera, file)
  match each(Damage.all) {
    :truncated => file.truncate(Sim.below(file.size))
    :extended => file.push(0)
    :byte_changed => file[Sim.below(file.size)] = u8(Sim.below(12))
  }

  is_loaded = is_accepted(camera, file)
  claim is_loaded == is_loadable(camera, file)
}

fn is_accepted(camera: Camera, file: [u8]) -> Bool {
  _ = Mask.load(camera, file) catch _ { return false }
  true
}
