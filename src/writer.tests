// These tests judge whole files by the old reader's pixels, and not by the program's own check.
import ./audit
import ./camera { Corner }
import ./legacy { Legacy, Mask }
import ./samples {
  Night, crowded_night, enlarged, one_amplifier, pixel, pixels, quadrants, rect, small_sensor,
}
import ./slow_model { count_mistakes }

// Expects a refusal that names just the crowded amplifiers, or if there are none, a right file.
fn expect_outcome(camera: Camera, defects: Defects) {
  crowded = slow_model.crowded_names(camera, defects)
  if not crowded.is_empty() {
    expect make_file(camera, defects) fails TooFewSlots { amplifiers } and amplifiers == crowded
    return
  }

  file = make_file(camera, defects).file
  mask = Mask.load(camera, file)
  expected = count_mistakes(mask, small_sensor, defects)
  expect expected.missed == 0 and expected.protected_lost == 0
  expect audit.total(audit.verify(camera, defects, file).findings) == expected

  for index, amplifier in camera.amplifiers {
    for slot in mask.slots(index) {
      expect slot.right < amplifier.area.width() and slot.top < amplifier.area.height()
    }
  }
}

test "the new writer's file keeps the rules, and its count is exact" (
  corners: [Corner; 4],
  night: Night,
) {
  expect_outcome(quadrants(corners), night.defects())
}

test "a crowded list is refused just when no 8 rectangles would do" (
  corners: [Corner; 4],
  seed: u64,
) {
  expect_outcome(quadrants(corners), crowded_night(seed))
}

test "a long list that needs all 8 slots is written, and one that needs 9 is refused" {
  area = rect(0, 7, 0, 8)
  camera = one_amplifier(enlarged(area, 3))
  var written = 0, refused = 0
  for seed in 0..60 {
    small = crowded_night(u64(seed))
    if slow_model.can_fit(area, small, 7) or not slow_model.can_fit(area, small, 9) { continue }

    // Listing these by the pixel makes the list too long to merge in one batch.
    defects = Defects {
      bad: pixels(area.clip(small.bad).map(each => enlarged(each, 3))).map(((x, y)) => pixel(x, y)),
      protected: small.protected.map(each => enlarged(each, 3)),
    }

    if slow_model.can_fit(area, small, 8) {
      expect audit.verify(camera, defects, make_file(camera, defects).file).findings[0].slots.size
        == 8
      written += 1
    } else {
      expect make_file(camera, defects) fails TooFewSlots { .. }
      refused += 1
    }
  }

  expect (written, refused) == (16, 4)
}

test "with nothing protected, the defects always fit" (corners: [Corner; 4], night: Night) {
  camera = quadrants(corners)
  defects = Defects { bad: night.defects().bad }
  mask = Mask.load(camera, make_file(camera, defects).file)
  expect count_mistakes(mask, small_sensor, defects).missed == 0
}

test "the counts for the old writer's file are exact" (corners: [Corner; 4], night: Night) {
  camera = quadrants(corners)
  defects = night.defects()
  file = Legacy.write(camera, defects.bad)
  expect audit.total(audit.read_back(camera, defects, file).findings)
    == count_mistakes(Mask.load(camera, file), small_sensor, defects)
}
