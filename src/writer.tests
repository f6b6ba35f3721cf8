// These tests judge whole files by the old reader's pixels, and not by the program's own check.
import random
import ./audit
import ./camera { Corner }
import ./legacy { Legacy, Mask }
import ./samples { Corners, pixel, pixels, quadrants, small_sensor }
import ./tally { Tally }

fn masked_pixels(mask: Mask) -> Set<(Int, Int)> {
  var masked = Set<(Int, Int)>()
  for y, row in mask.rows(small_sensor) {
    for x, is_masked in row {
      if is_masked { masked.add((x, y)) }
    }
  }

  masked
}

fn model_tally(camera: Camera, defects: Defects, file: [u8]) -> Tally {
  masked = masked_pixels(Mask.load(camera, file))
  sacrificed = masked.difference(pixels(defects.bad))
  Tally {
    missed: pixels(defects.bad).difference(masked).size,
    sacrificed: sacrificed.size,
    protected_lost: sacrificed.intersection(pixels(defects.protected)).size,
  }
}

data Night { seed: u64, blemish: Corners, protected: Corners }

fn Night.defects(self) -> Defects {
  var rng = random.new(@seed)
  hot = List.filled_by(rng.below(60), _ => pixel(rng.below(12), rng.below(12)))
  Defects {
    bad: hot + [@blemish.rect()],
    protected: [@protected.rect(), pixel(rng.below(12), rng.below(12))],
  }
}

test "the new writer's file keeps the rules, and its count is exact" (
  corners: [Corner; 4],
  night: Night,
) {
  camera = quadrants(corners)
  defects = night.defects()

  // cover.tests and zones.tests check that a refusal is deserved.
  file = make_file(camera, defects) catch TooFewSlots(_) { return }

  expected = model_tally(camera, defects, file)
  expect expected.missed == 0 and expected.protected_lost == 0
  expect audit.total(audit.verify(camera, defects, file)) == expected

  mask = Mask.load(camera, file)
  for index, amplifier in camera.amplifiers {
    for slot in mask.slots(index) {
      expect slot.right < amplifier.area.width() and slot.top < amplifier.area.height()
    }
  }
}

test "with nothing protected, the defects always fit" (corners: [Corner; 4], night: Night) {
  camera = quadrants(corners)
  defects = Defects { bad: night.defects().bad }
  expect model_tally(camera, defects, make_file(camera, defects)).missed == 0
}

test "the counts for the old writer's file are exact" (corners: [Corner; 4], night: Night) {
  camera = quadrants(corners)
  defects = night.defects()
  file = Legacy.write(camera, defects.bad)
  expect audit.total(audit.read_back(camera, defects, file)) == model_tally(camera, defects, file)
}
