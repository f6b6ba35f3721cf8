// An exhaustive search for a few rectangles, called zones, that hold every bad pixel and touch no
// obstacle. It pays no heed to how many good pixels they hold.
import ./geometry { Rect, bounds, covers, covers_all, is_within_bounds }

pub spec fn is_solution(zones: [Rect], bad: [Rect], obstacles: [Rect], limit: Int) -> Bool {
  zones.size <= limit
    and covers_all(zones, bad)
    and every zone in zones { not zone.overlaps_any(obstacles) }
}

// Returns at most `limit` zones, or none if there's no such set.
pub fn find(bad: [Rect], obstacles: [Rect], limit: Size) -> List<Rect>? {
  claim if result is some(found) { is_solution(found, bad, obstacles, limit) }
  claim if result is some(found) { is_within_bounds(found, bad) }

  whole = bounds(bad) else return []
  seeds = separated_pixels(bad, obstacles, limit + 1)
  if seeds.size > limit { return none }

  // Some zone has to hold each seed, so it's enough to try the zones around any one of them.
  options = seeds.map(seed => useful_zones(seed, whole, bad, obstacles))
  fewest = options.min_by(zones => zones.size) else panic("the first bad pixel is always a seed")
  for zone in fewest {
    rest = bad.flat_map(rect => rect.without([zone]))
    if find(rest, obstacles, limit - 1) is some(others) { return others + [zone] }
  }

  none
}

// Picks up to `enough` bad pixels of which no two can share a zone. It may overlook some.
fn separated_pixels(bad: [Rect], obstacles: [Rect], enough: Int) -> List<Rect> {
  claim if enough > 0 and not bad.is_empty() { not result.is_empty() }

  var picked = List<Rect>()
  for rect in bad {
    for corner in [
      Rect { ..rect, right: rect.left, top: rect.bottom },
      Rect { ..rect, left: rect.right, bottom: rect.top },
    ] {
      if picked.all(other => other.joined(corner).overlaps_any(obstacles)) { picked.push(corner) }
      if picked.size == enough { return picked }
    }
  }

  picked
}

// Returns the zones around the seed, apart from those whose bad pixels another of them also holds.
fn useful_zones(seed: Rect, whole: Rect, bad: [Rect], obstacles: [Rect]) -> List<Rect> {
  claim every zone in result { not zone.overlaps_any(obstacles) }
  claim is_within_bounds(result, bad)

  var zones: List<Rect> = [whole]
  for index, obstacle in obstacles {
    invariant every zone in zones {
      every passed in obstacles[..index] { not zone.overlaps(passed) }
    }

    if not obstacle.overlaps_any(zones) { continue }
    clear = zones.flat_map(zone => largest_parts_clear_of(zone, obstacle))
    zones = outermost(clear.filter(zone => zone.contains(seed)))
  }

  outermost(zones.filter_map(zone => bounds(zone.clip(bad))))
}

fn largest_parts_clear_of(zone: Rect, obstacle: Rect) -> List<Rect> {
  claim every part in result { zone.contains(part) and not part.overlaps(obstacle) }

  if zone.overlaps(obstacle) {
    zone.beside(obstacle) + zone.below_and_above(obstacle)
  } else {
    [zone]
  }
}

// Drops each rectangle that's inside another, and puts the largest first.
fn outermost(rects: [Rect]) -> List<Rect> {
  claim every rect in result { rects.has(rect) }

  var kept = List<Rect>()
  for rect in rects.sorted_by(each => -each.pixel_count()) {
    if not kept.any(larger => larger.contains(rect)) { kept.push(rect) }
  }

  kept
}
