import random
import ./camera { Amplifier, Corner }
import ./legacy { Mask }
import ./samples {
  Small, crowded_night, masked_pixels, one_amplifier, pixel, pixels, quadrants, rect, starry_night,
}
import ./slow_model
import ./writer { TooFewSlots }

fn spared_names(plan: Plan) -> List<Text> {
  plan.verdicts.filter(verdict => verdict.state.is_spared).map(verdict => verdict.box.name)
}

test "boxes go by rank, and then by the bytes of their names" {
  order: List<(Int, Text)> = [(2, "Z"), (2, "g"), (2, "g10"), (2, "g9"), (2, "é"), (10, "A")]
  boxes = order.map(((rank, name)) => GuideBox { name, rank, area: pixel(0, 0) })
  expect ranked(boxes.reversed()) == boxes
}

test "one wanted box outweighs any number of later ones" {
  // Of these nine pixels, only the first two or the last two can be joined.
  defects = Defects {
    bad: List.filled_by(9, i => pixel(2 * i, 0)),
    protected: [rect(2, 14, 0, 0)],
    boxes: [
      GuideBox { name: "first", rank: 1, area: pixel(1, 0) },
      GuideBox { name: "second", rank: 2, area: pixel(15, 0) },
      GuideBox { name: "third", rank: 3, area: pixel(15, 0) },
      GuideBox { name: "all-bad", rank: 4, area: pixel(16, 0) },
      GuideBox { name: "protected", rank: 5, area: pixel(3, 0) },
    ],
  }

  expect spared_names(make_plan(one_amplifier(rect(0, 16, 0, 0)), defects))
    == ["first", "all-bad", "protected"]
}

test "a box's pixels in a gap aren't good, and a bad one that's listed twice counts once" {
  amplifiers = [rect(0, 3, 0, 0), rect(6, 9, 0, 0)].map(area => Amplifier {
    name: "A{area.left}",
    area,
    corner: :lower_left,
  })

  boxes = [rect(2, 5, 0, 0), rect(2, 6, 0, 0), rect(3, 7, 0, 0), rect(3, 9, 0, 0)].map(
    area => GuideBox { name: "{area.left}-{area.right}", rank: 1, area }
  )
  plan = make_plan(Camera { amplifiers }, Defects { bad: [pixel(7, 0), pixel(7, 0)], boxes })
  expect plan.verdicts.map(verdict => verdict.state) == [:blind, :kept, :blind, :kept]
}

test "the model's boxes are spared, and the file is as if they were protected" (
  corners: [Corner; 4],
  seed: u64,
) {
  camera = quadrants(corners)
  defects = starry_night(seed)
  expected = slow_model.verdicts(camera, defects)
  plan = make_plan(camera, defects)
  expect plan.verdicts.map(verdict => (verdict.box, verdict.state.is_spared)) == expected

  spared = expected.filter(((_, is_spared)) => is_spared).map(((box, _)) => box.area)
  expect plan.written.file
    == writer.make_file(camera, Defects {
      bad: defects.bad,
      protected: spared + defects.protected,
    }).file
}

test "the order of the lines doesn't change the plan" (
  corners: [Corner; 4],
  seed: u64,
  margin: Small,
) {
  var rng = random.new(seed), shuffled = starry_night(seed)
  rng.shuffle(edit shuffled.bad)
  rng.shuffle(edit shuffled.boxes)
  expect make_plan(quadrants(corners), shuffled)
    == make_plan(quadrants(corners), starry_night(seed))
  expect make_plan(quadrants(corners), shuffled, margin)
    == make_plan(quadrants(corners), starry_night(seed), margin)
}

test "boxes don't change whether a list is refused, or for which amplifiers" (
  corners: [Corner; 4],
  seed: u64,
) {
  camera = quadrants(corners)
  defects = Defects { ..crowded_night(seed), boxes: starry_night(seed).boxes }
  crowded = slow_model.crowded_names(camera, defects)
  if crowded.is_empty() {
    expect make_plan(camera, defects) succeeds
  } else {
    expect make_plan(camera, defects) fails TooFewSlots { amplifiers } and amplifiers == crowded
  }
}

test "most generated nights have both spared and dropped boxes" {
  camera = quadrants([:lower_left; 4])
  plans = List.filled_by(20, seed => make_plan(camera, starry_night(u64(seed))))
  expect plans.count(plan => 0 < spared_names(plan).size < plan.verdicts.size) > 10
}

test "a margin grows the same rectangles in the same order, and spares what they had to" (
  corners: [Corner; 4],
  seed: u64,
  margin: Small,
) {
  camera = quadrants(corners)
  defects = starry_night(seed)
  (plain, wide) = (make_plan(camera, defects), make_plan(camera, defects, margin))
  expect wide.verdicts == plain.verdicts

  in_boxes =
    plain.verdicts.filter(verdict => verdict.state.is_spared).map(verdict => verdict.box.area)
  spared = pixels(defects.protected + in_boxes).difference(pixels(defects.bad))
  (plain_mask, wide_mask) =
    (Mask.load(camera, plain.written.file), Mask.load(camera, wide.written.file))
  expect masked_pixels(wide_mask).has_all(masked_pixels(plain_mask))
  expect not masked_pixels(wide_mask).has_any(spared)

  for index, amplifier in camera.amplifiers {
    allowed = pixels([amplifier.area]).difference(spared)
    chosen = plain_mask.slots(index).filter_map(own => amplifier.to_sensor(own))
    expect wide_mask.slots(index)
      == chosen.map(each => amplifier.to_own(slow_model.grown(each, margin, allowed)))
  }
}
