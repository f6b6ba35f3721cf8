import ./camera { Amplifier }
import ./samples { one_amplifier, pixel, quadrants, rect, starry_night }

fn spared_names(verdicts: [Verdict]) -> List<Text> {
  verdicts.filter(verdict => verdict.state.is_spared).map(verdict => verdict.box.name)
}

test "boxes go by rank, and then by the bytes of their names" {
  order: List<(Int, Text)> = [(2, "Z"), (2, "g"), (2, "g10"), (2, "g9"), (2, "é"), (10, "A")]
  boxes = order.map(((rank, name)) => GuideBox { name, rank, area: pixel(0, 0) })
  expect ranked(boxes.reversed()) == boxes
}

test "one wanted box outweighs any number of later ones" {
  // Of these nine pixels, only the first two or the last two can be joined.
  defects = Defects {
    bad: List.filled_by(9, i => pixel(2 * i, 0)),
    protected: [rect(2, 14, 0, 0)],
    boxes: [
      GuideBox { name: "first", rank: 1, area: pixel(1, 0) },
      GuideBox { name: "second", rank: 2, area: pixel(15, 0) },
      GuideBox { name: "third", rank: 3, area: pixel(15, 0) },
      GuideBox { name: "all-bad", rank: 4, area: pixel(16, 0) },
      GuideBox { name: "protected", rank: 5, area: pixel(3, 0) },
    ],
  }

  expect spared_names(decide(one_amplifier(rect(0, 16, 0, 0)), defects).0)
    == ["first", "all-bad", "protected"]
}

test "a box's pixels in a gap aren't good, and a bad one that's listed twice counts once" {
  amplifiers = [rect(0, 3, 0, 0), rect(6, 9, 0, 0)].map(area => Amplifier {
    name: "A{area.left}",
    area,
    corner: :lower_left,
  })

  boxes = [rect(2, 5, 0, 0), rect(2, 6, 0, 0), rect(3, 7, 0, 0), rect(3, 9, 0, 0)].map(
    area => GuideBox { name: "{area.left}-{area.right}", rank: 1, area }
  )
  (verdicts, _) = decide(Camera { amplifiers }, Defects { bad: [pixel(7, 0), pixel(7, 0)], boxes })
  expect verdicts.map(verdict => verdict.state) == [:blind, :kept, :blind, :kept]
}

test "most generated nights have both spared and dropped boxes" {
  camera = quadrants([:lower_left; 4])
  nights = List.filled_by(20, seed => decide(camera, starry_night(u64(seed))).0)
  expect nights.count(verdicts => 0 < spared_names(verdicts).size < verdicts.size) > 10
}
