// An exhaustive search for a few rectangles, called zones, that hold every bad pixel and touch no
// obstacle. It pays no heed to how many good pixels they hold.
part proofs/zones

import ./geometry { Rect, bounds, covers, covers_all, is_within_bounds }

pub spec fn is_solution(zones: [Rect], bad: [Rect], obstacles: [Rect], limit: Int) -> Bool {
  zones.size <= limit
    and covers_all(zones, bad)
    and every zone in zones { not zone.overlaps_any(obstacles) }
}

pub spec fn has_no_solution(bad: [Rect], obstacles: [Rect], limit: Int) -> Bool {
  every zones: List<Rect> { not is_solution(zones, bad, obstacles, limit) }
}

// Returns at most `limit` zones, or none if there's no such set.
pub fn find(bad: [Rect], obstacles: [Rect], limit: Size) -> List<Rect>? {
  claim if result is some(found) { is_solution(found, bad, obstacles, limit) }
  claim if result is some(found) { is_within_bounds(found, bad) }
  claim if result is none { has_no_solution(bad, obstacles, limit) }

  whole = bounds(bad) else return []
  seeds = separated_pixels(bad, obstacles, limit + 1)
  prove every zones: List<Rect> {
    if is_solution(zones, bad, obstacles, limit) { seeds.size <= limit }
  } by {
    needs_a_zone_each(seeds, zones, bad, obstacles, limit)
  }

  if seeds.size > limit { return none }

  // Some zone has to hold each seed, so it's enough to try the zones around any one of them.
  options = seeds.map(seed => useful_zones(seed, whole, bad, obstacles))
  fewest = options.min_by(zones => zones.size) else panic("the first bad pixel is always a seed")
  prove any seed in seeds { are_enough(fewest, seed, bad, obstacles) }
  for index, zone in fewest {
    invariant every tried in fewest[..index] { is_dead_end(tried, bad, obstacles, limit) }

    rest = bad.flat_map(rect => rect.without([zone]))
    prove every x: Int, y: Int {
      covers(rest, x, y) == (covers(bad, x, y) and not zone.has(x, y))
    }

    prove whole.contains(zone) and not zone.overlaps_any(obstacles)
    prove every rect in rest { whole.contains(rect) }
    if find(rest, obstacles, limit - 1) is some(others) { return others + [zone] }
    proof replaces_none(zone, rest, bad, obstacles, limit)
  }

  // A solution would have a zone around that seed, which one of the dead ends could replace.
  prove has_no_solution(bad, obstacles, limit) by {
    prove every seed in seeds {
      if are_enough(fewest, seed, bad, obstacles) { has_no_solution(bad, obstacles, limit) }
    } by {
      all_ends_are_dead(fewest, seed, bad, obstacles, limit)
    }
  }

  none
}

// Picks up to `enough` bad pixels of which no two can share a zone. It may overlook some.
fn separated_pixels(bad: [Rect], obstacles: [Rect], enough: Int) -> List<Rect> {
  claim if enough > 0 and not bad.is_empty() { not result.is_empty() }
  claim are_separated(result, bad, obstacles)

  var picked = List<Rect>()
  for rect in bad {
    invariant are_separated(picked, bad, obstacles)

    for corner in [
      Rect { ..rect, right: rect.left, top: rect.bottom },
      Rect { ..rect, left: rect.right, bottom: rect.top },
    ] {
      invariant are_separated(picked, bad, obstacles)

      if picked.all(other => other.joined(corner).overlaps_any(obstacles)) { picked.push(corner) }
      if picked.size == enough { return picked }
    }
  }

  picked
}

// Returns the zones around the seed, apart from those whose bad pixels another of them also holds.
fn useful_zones(seed: Rect, whole: Rect, bad: [Rect], obstacles: [Rect]) -> List<Rect> {
  proved require is_bad_pixel(seed, bad) and every rect in bad { whole.contains(rect) }
  claim are_enough(result, seed, bad, obstacles)
  claim every zone in result { whole.contains(zone) and not zone.overlaps_any(obstacles) }

  largest = largest_zones(seed, whole, obstacles)
  prove are_enough(largest, seed, bad, obstacles) by {
    prove every other: Rect {
      if other.contains(seed) and not other.overlaps_any(obstacles) {
        whole.intersection(other) is some(part)
          and part.contains(seed)
          and not part.overlaps_any(obstacles)
          and part.is_inside_any(largest)
      }
    }
  }

  trimmed = trimmed_to(largest, bad)
  prove are_enough(trimmed, seed, bad, obstacles)
  outermost(trimmed)
}

// Shrinks each zone to the bounds of its bad pixels, and drops it if it has none.
fn trimmed_to(zones: [Rect], bad: [Rect]) -> List<Rect> {
  claim every trimmed in result { trimmed.is_inside_any(zones) }
  claim every zone in zones {
    if zone.overlaps_any(bad) {
      any trimmed in result { can_replace(trimmed, zone, bad) }
    }
  }

  zones.filter_map(zone => bounds(zone.clip(bad)))
}

// Returns the largest parts of `whole` that hold the seed and touch no obstacle.
fn largest_zones(seed: Rect, whole: Rect, obstacles: [Rect]) -> List<Rect> {
  claim every zone in result { whole.contains(zone) and not zone.overlaps_any(obstacles) }
  claim every other: Rect {
    if whole.contains(other) and other.contains(seed) and not other.overlaps_any(obstacles) {
      other.is_inside_any(result)
    }
  }

  var zones: List<Rect> = [whole]
  for index, obstacle in obstacles {
    invariant every zone in zones {
      whole.contains(zone) and every passed in obstacles[..index] { not zone.overlaps(passed) }
    }

    if obstacle.overlaps_any(zones) { zones = cut_back(zones, obstacle, seed) }
  }

  zones
}

// Returns the largest parts of these zones that hold the seed and don't touch the obstacle.
fn cut_back(zones: [Rect], obstacle: Rect, seed: Rect) -> List<Rect> {
  claim every part in result { part.is_inside_any(zones) and not part.overlaps(obstacle) }
  claim every other: Rect {
    if other.is_inside_any(zones) and other.contains(seed) and not other.overlaps(obstacle) {
      other.is_inside_any(result)
    }
  }

  clear = zones.flat_map(zone => largest_parts_clear_of(zone, obstacle))
  prove every other: Rect {
    if other.is_inside_any(zones) and not other.overlaps(obstacle) { other.is_inside_any(clear) }
  }

  around = clear.filter(zone => zone.contains(seed))

  outermost(around)
}

fn largest_parts_clear_of(zone: Rect, obstacle: Rect) -> List<Rect> {
  claim every part in result { zone.contains(part) and not part.overlaps(obstacle) }
  claim every other: Rect {
    if zone.contains(other) and not other.overlaps(obstacle) { other.is_inside_any(result) }
  }

  if zone.overlaps(obstacle) {
    zone.beside(obstacle) + zone.below_and_above(obstacle)
  } else {
    [zone]
  }
}

// Drops each rectangle that's inside another, and puts the largest first.
fn outermost(rects: [Rect]) -> List<Rect> {
  claim every rect in result { rects.has(rect) }
  claim every rect in rects { rect.is_inside_any(result) }

  var kept = List<Rect>()
  for rect in rects.sorted_by(each => -each.pixel_count()) {
    if not kept.any(larger => larger.contains(rect)) { kept.push(rect) }
  }

  kept
}
