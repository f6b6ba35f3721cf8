// Why the search for zones overlooks no solution.
part of zones

// `zone` holds every bad pixel that `other` does.
spec fn can_replace(zone: Rect, other: Rect, bad: [Rect]) -> Bool {
  every x: Int, y: Int {
    if covers(bad, x, y) and other.has(x, y) { zone.has(x, y) }
  }
}

spec fn is_bad_pixel(rect: Rect, bad: [Rect]) -> Bool {
  rect.left == rect.right and rect.bottom == rect.top and covers(bad, rect.left, rect.bottom)
}

spec fn are_separated(seeds: [Rect], bad: [Rect], obstacles: [Rect]) -> Bool {
  every second, seed in seeds {
    is_bad_pixel(seed, bad)
      and every first in 0..second { seeds[first].joined(seed).overlaps_any(obstacles) }
  }
}

spec fn zone_of(seed: Rect, zones: [Rect]) -> Int {
  zones.find_where(zone => zone.has(seed.left, seed.bottom)) else zones.size
}

// Each seed needs a zone of its own.
proof fn needs_a_zone_each(
  seeds: [Rect],
  zones: [Rect],
  bad: [Rect],
  obstacles: [Rect],
  limit: Int,
) {
  require are_separated(seeds, bad, obstacles), is_solution(zones, bad, obstacles, limit)
  claim seeds.size <= limit

  pigeonhole_in_range(seeds, seed => zone_of(seed, zones), 0, zones.size)
}

// Any zone around the seed can be replaced by one of these.
spec fn are_enough(options: [Rect], seed: Rect, bad: [Rect], obstacles: [Rect]) -> Bool {
  every other: Rect {
    if other.contains(seed) and not other.overlaps_any(obstacles) {
      any option in options { can_replace(option, other, bad) }
    }
  }
}

spec fn is_dead_end(zone: Rect, bad: [Rect], obstacles: [Rect], limit: Int) -> Bool {
  every zones: List<Rect> {
    if is_solution(zones, bad, obstacles, limit) {
      every other in zones { not can_replace(zone, other, bad) }
    }
  }
}

// If a zone could replace one of a solution's, the others would cover all that it leaves.
proof fn replaces_none(zone: Rect, rest: [Rect], bad: [Rect], obstacles: [Rect], limit: Int) {
  require every x: Int, y: Int {
    covers(rest, x, y) == (covers(bad, x, y) and not zone.has(x, y))
  }

  require has_no_solution(rest, obstacles, limit - 1)
  claim is_dead_end(zone, bad, obstacles, limit)

  prove every zones: List<Rect> {
    every at in 0..zones.size {
      if is_solution(zones, bad, obstacles, limit) { not can_replace(zone, zones[at], bad) }
    }
  } by {
    prove if can_replace(zone, zones[at], bad) {
      is_solution(zones.without(at), rest, obstacles, limit - 1)
    }
  }
}

proof fn all_ends_are_dead(
  options: [Rect],
  seed: Rect,
  bad: [Rect],
  obstacles: [Rect],
  limit: Int,
) {
  require is_bad_pixel(seed, bad), are_enough(options, seed, bad, obstacles)
  require every option in options { is_dead_end(option, bad, obstacles, limit) }
  claim has_no_solution(bad, obstacles, limit)
}
