import random
import ./defects { Defects }
import ./samples { Corners, enlarged, pixel, pixels, rect, small_sensor }
import ./slow_model

// The slow model tries each way of dealing single pixels into groups. `groups` holds their bounds.
fn can_group(bad: [Rect], groups: [Rect], obstacles: [Rect], limit: Int) -> Bool {
  if groups.size > limit or groups.any(group => group.overlaps_any(obstacles)) { return false }
  next = bad.first() else return true
  for index, group in groups {
    grown = groups[..index] + [group.joined(next)] + groups[index + 1..]
    if can_group(bad[1..], grown, obstacles, limit) { return true }
  }

  can_group(bad[1..], groups + [next], obstacles, limit)
}

test "zones are found exactly when there are any" (seed: u64) {
  var rng = random.new(seed), cells = List.filled_by(25, i => pixel(i % 5, i / 5))
  rng.shuffle(edit cells)
  bad = cells[..10]
  obstacles = cells[10..10 + rng.below(12)]
  for limit in 0..=8 {
    found = find(bad, obstacles, limit)
    expect (found is not none) == can_group(bad, [], obstacles, limit)
    zones = found else continue
    expect zones.size <= limit
    expect pixels(zones).has_all(pixels(bad)) and not pixels(zones).has_any(pixels(obstacles))
  }
}

test "zones may cross" {
  cross = [rect(0, 4, 2, 2), rect(2, 2, 0, 1), rect(2, 2, 3, 4)]
  expect find(cross, rect(0, 4, 0, 4).without(cross), 2)?.sorted()
    == [rect(0, 4, 2, 2), rect(2, 2, 0, 4)]
}

test "a listed range may have to be divided between zones" {
  bad = [rect(2, 2, 0, 1), pixel(0, 0), pixel(4, 1)]
  expect find(bad, [pixel(1, 1), pixel(3, 0)], 2)?.sorted() == [rect(0, 2, 0, 0), rect(2, 4, 1, 1)]
}

test "huge ranges are shared out among zones without going pixel by pixel" (
  ranges: [Corners; 6],
  seed: u64,
) {
  var rng = random.new(seed)
  protected = List.filled_by(rng.below(8), _ => pixel(rng.below(12), rng.below(12)))
  bad = ranges.list().flat_map(range => range.rect().without(protected))
  huge_bad = bad.map(area => enlarged(area, 5000))
  huge_protected = protected.map(area => enlarged(area, 5000))
  for limit in 0..=8 {
    expect (find(huge_bad, huge_protected, limit) is not none)
      == slow_model.can_fit(small_sensor, Defects { bad, protected }, limit)
  }
}
