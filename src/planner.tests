import random
import ./camera { Corner }
import ./legacy { Mask }
import ./samples { Small, crowded_night, masked_pixels, pixels, quadrants, starry_night }
import ./slow_model
import ./writer { TooFewSlots }

test "the model's boxes are spared, and the file is as if they were protected" (
  corners: [Corner; 4],
  seed: u64,
) {
  camera = quadrants(corners)
  defects = starry_night(seed)
  expected = slow_model.verdicts(camera, defects)
  plan = make_plan(camera, defects)
  expect plan.verdicts.map(verdict => (verdict.box, verdict.state.is_spared)) == expected

  spared = expected.filter(((_, is_spared)) => is_spared).map(((box, _)) => box.area)
  expect plan.written.file
    == writer.make_file(camera, Defects {
      bad: defects.bad,
      protected: spared + defects.protected,
    }).file
}

test "the order of the lines doesn't change the plan" (
  corners: [Corner; 4],
  seed: u64,
  margin: Small,
) {
  var rng = random.new(seed), shuffled = starry_night(seed)
  rng.shuffle(edit shuffled.bad)
  rng.shuffle(edit shuffled.boxes)
  expect make_plan(quadrants(corners), shuffled)
    == make_plan(quadrants(corners), starry_night(seed))
  expect make_plan(quadrants(corners), shuffled, margin)
    == make_plan(quadrants(corners), starry_night(seed), margin)
}

test "boxes don't change whether a list is refused, or for which amplifiers" (
  corners: [Corner; 4],
  seed: u64,
) {
  camera = quadrants(corners)
  defects = Defects { ..crowded_night(seed), boxes: starry_night(seed).boxes }
  crowded = slow_model.crowded_names(camera, defects)
  if crowded.is_empty() {
    expect make_plan(camera, defects) succeeds
  } else {
    expect make_plan(camera, defects) fails TooFewSlots { amplifiers } and amplifiers == crowded
  }
}

test "a margin grows the same rectangles in the same order, and spares what they had to" (
  corners: [Corner; 4],
  seed: u64,
  margin: Small,
) {
  camera = quadrants(corners)
  defects = starry_night(seed)
  (plain, wide) = (make_plan(camera, defects), make_plan(camera, defects, margin))
  expect wide.verdicts == plain.verdicts

  in_boxes =
    plain.verdicts.filter(verdict => verdict.state.is_spared).map(verdict => verdict.box.area)
  spared = pixels(defects.protected + in_boxes).difference(pixels(defects.bad))
  (plain_mask, wide_mask) =
    (Mask.load(camera, plain.written.file), Mask.load(camera, wide.written.file))
  expect masked_pixels(wide_mask).has_all(masked_pixels(plain_mask))
  expect not masked_pixels(wide_mask).has_any(spared)

  for index, amplifier in camera.amplifiers {
    allowed = pixels([amplifier.area]).difference(spared)
    chosen = plain_mask.slots(index).filter_map(own => amplifier.to_sensor(own))
    expect wide_mask.slots(index)
      == chosen.map(each => amplifier.to_own(slow_model.grown(each, margin, allowed)))
  }
}
