// Merging is a heuristic, so no claim says how few good pixels it loses. These tests notice if it
// gets worse. Most seeds are fixed, since any heuristic has its unlucky lists.
import random
import ./cover
import ./defects { Defects }
import ./geometry { Rect }
import ./margins { rects_of }
import ./samples { rect, scatter }
import ./slow_model { fewest_masked, masked_count }

const amplifier = Rect { left: 0, right: 511, bottom: 0, top: 1023 }

fn sacrificed(bad: [Rect], protected: [Rect] = []) -> Int {
  chosen = cover.choose(amplifier, Defects { bad, protected }, 8) else panic("these lists all fit")
  masked_count(rects_of(chosen)) - masked_count(bad)
}

test "short lists lose at most 1% more in all than the best files would" {
  set_time_limit(120s)
  var rng = random.new(1), lost = 0, least = 0
  for _ in 0..20 {
    bad = scatter(edit rng, 13, rect(0, 39, 0, 39))
    lost += sacrificed(bad)
    least += fewest_masked(bad) - masked_count(bad)
  }

  expect least <= lost <= least * 101 / 100
}

// With 8 in each patch the list is merged in one batch, and with more it's merged in halves.
test "eight patches of hot pixels lose no more than a rectangle for each would" {
  set_time_limit(120s)
  per_patch = each(8, 9, 30, 100)
  var rng = random.new(1)
  for _ in 0..10 {
    patches = scatter(edit rng, 8, rect(0, 480, 0, 990)).map(corner => {
      Rect {
        ..corner,
        right: corner.left + 5 + rng.below(25),
        top: corner.bottom + 5 + rng.below(25),
      }
    })

    bad = patches.flat_map(patch => scatter(edit rng, per_patch, patch))
    expect sacrificed(bad) <= masked_count(patches) - masked_count(bad)
  }
}

// This has to hold for every list, so its seed is drawn.
test "areas that were already spared never raise the loss" (seed: u64) {
  var rng = random.new(seed)
  bad = scatter(edit rng, 9 + rng.below(17), amplifier)
  alone = cover.choose(amplifier, Defects { bad }, 8) else panic("nothing is protected")
  spared = scatter(edit rng, 20, rect(0, 480, 0, 992))
    .map(corner => Rect { ..corner, right: corner.left + 31, top: corner.bottom + 31 })
    .filter(area => not area.overlaps_any(rects_of(alone)))
  expect sacrificed(bad, spared) <= sacrificed(bad)
}

// The best isn't known for these, so each row has what ten such lists lost when it was written,
// without and with a protected box. Lower the numbers when merging improves.
table Scatter | count: Size | lost: Int | lost_with_box: Int {
  sparse      | 20          | 392_437   | 407_821
  ordinary    | 40          | 1_429_739 | 1_490_346
  one_batch   | 64          | 2_201_635 | 2_319_367
  two_halves  | 65          | 2_234_241 | 2_373_831
  long        | 130         | 3_285_284 | 3_440_368
  dense       | 500         | 4_614_182 | 4_726_564
}

test "scattered lists lose at most 1% more than they used to" {
  set_time_limit(120s)
  kind = each(Scatter.all)
  var rng = random.new(1)
  lists = List.filled_by(10, _ => scatter(edit rng, kind.count, amplifier))
  expect lists.sum(bad => sacrificed(bad)) <= kind.lost * 101 / 100
  expect lists.sum(bad => sacrificed(bad, [rect(200, 215, 500, 515)]))
    <= kind.lost_with_box * 101 / 100
}
