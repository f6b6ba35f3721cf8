// These tests judge whole files by the old reader's pixels, and not by the program's own check.
import ./audit
import ./camera { Corner }
import ./legacy { Legacy, Mask }
import ./samples {
  Night, crowded_night, masked_pixels, one_amplifier, pixel, pixels, quadrants, rect,
}
import ./slow_model
import ./tally { Tally }

fn model_tally(camera: Camera, defects: Defects, file: [u8]) -> Tally {
  masked = masked_pixels(Mask.load(camera, file))
  sacrificed = masked.difference(pixels(defects.bad))
  Tally {
    missed: pixels(defects.bad).difference(masked).size,
    sacrificed: sacrificed.size,
    protected_lost: sacrificed.intersection(pixels(defects.protected)).size,
  }
}

// Names the amplifiers on which no 8 rectangles would do.
fn crowded_names(camera: Camera, defects: Defects) -> List<Text> {
  camera.amplifiers
    .filter(amplifier => not slow_model.can_fit(amplifier.area, defects, 8))
    .map(amplifier => amplifier.name)
}

// Expects a refusal that names just these amplifiers, or if there are none, a file that's right.
fn expect_outcome(camera: Camera, defects: Defects, crowded: [Text]) {
  if not crowded.is_empty() {
    expect make_file(camera, defects) fails TooFewSlots { amplifiers } and amplifiers == crowded
    return
  }

  file = make_file(camera, defects).file
  expected = model_tally(camera, defects, file)
  expect expected.missed == 0 and expected.protected_lost == 0
  expect audit.total(audit.verify(camera, defects, file)) == expected

  mask = Mask.load(camera, file)
  for index, amplifier in camera.amplifiers {
    for slot in mask.slots(index) {
      expect slot.right < amplifier.area.width() and slot.top < amplifier.area.height()
    }
  }
}

test "the new writer's file keeps the rules, and its count is exact" (
  corners: [Corner; 4],
  night: Night,
) {
  camera = quadrants(corners)
  defects = night.defects()
  expect_outcome(camera, defects, crowded_names(camera, defects))
}

test "a crowded list is refused just when no 8 rectangles would do" (
  corners: [Corner; 4],
  seed: u64,
) {
  camera = quadrants(corners)
  defects = crowded_night(seed)
  expect_outcome(camera, defects, crowded_names(camera, defects))
}

// Each pixel becomes a block of 3 by 3, which doesn't change how many slots are needed.
fn enlarged(area: Rect) -> Rect {
  rect(3 * area.left, 3 * area.right + 2, 3 * area.bottom, 3 * area.top + 2)
}

test "a long list that needs all 8 slots is written, and one that needs 9 is refused" {
  area = rect(0, 7, 0, 8)
  camera = one_amplifier(enlarged(area))
  var written = 0, refused = 0
  for seed in 0..60 {
    small = crowded_night(u64(seed))
    if slow_model.can_fit(area, small, 7) or not slow_model.can_fit(area, small, 9) { continue }

    // Listing these by the pixel makes the list too long to merge in one batch.
    defects = Defects {
      bad: pixels(area.clip(small.bad).map(enlarged)).map(((x, y)) => pixel(x, y)),
      protected: small.protected.map(enlarged),
    }

    if slow_model.can_fit(area, small, 8) {
      expect audit.verify(camera, defects, make_file(camera, defects).file)[0].slots.size == 8
      written += 1
    } else {
      expect make_file(camera, defects) fails TooFewSlots { .. }
      refused += 1
    }
  }

  expect (written, refused) == (16, 4)
}

test "with nothing protected, the defects always fit" (corners: [Corner; 4], night: Night) {
  camera = quadrants(corners)
  defects = Defects { bad: night.defects().bad }
  expect model_tally(camera, defects, make_file(camera, defects).file).missed == 0
}

test "the counts for the old writer's file are exact" (corners: [Corner; 4], night: Night) {
  camera = quadrants(corners)
  defects = night.defects()
  file = Legacy.write(camera, defects.bad)
  expect audit.total(audit.read_back(camera, defects, file)) == model_tally(camera, defects, file)
}
