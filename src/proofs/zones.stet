// Why the search for zones overlooks no solution.
part of zones

spec fn is_pixel(rect: Rect) -> Bool { rect.left == rect.right and rect.bottom == rect.top }

spec fn is_bad_pixel(rect: Rect, bad: [Rect]) -> Bool {
  is_pixel(rect) and covers(bad, rect.left, rect.bottom)
}

// Each zone is inside the one at the same position in `larger`.
spec fn can_grow_into(zones: [Rect], larger: [Rect]) -> Bool {
  zones.size <= larger.size and every index, zone in zones { larger[index].contains(zone) }
}

spec fn is_dead_end(zones: [Rect], bad: [Rect], obstacles: [Rect], limit: Int) -> Bool {
  every solution: List<Rect> {
    if is_solution(solution, bad, obstacles, limit) { not can_grow_into(zones, solution) }
  }
}

// `way` holds the zones and `part`, reaches no further than they do, and is allowed if they were.
spec fn is_way_to_add(
  way: [Rect],
  part: Rect,
  zones: [Rect],
  obstacles: [Rect],
  limit: Int,
) -> Bool {
  covers_all(way, zones + [part])
    and is_within_bounds(way, zones + [part])
    and if are_allowed(zones, obstacles, limit) { are_allowed(way, obstacles, limit) }
}

// `way` is these zones, with `part` joined to the one at this position.
spec fn joins_at(way: [Rect], at: Int, part: Rect, zones: [Rect]) -> Bool {
  way.size == zones.size and every index, zone in zones {
    way[index] == if index == at { zone.joined(part) } else { zone }
  }
}

// No allowed way to add `part` to the zones is left out.
spec fn are_enough(
  ways: [List<Rect>],
  part: Rect,
  zones: [Rect],
  obstacles: [Rect],
  limit: Int,
) -> Bool {
  (every at, zone in zones {
    if not zone.joined(part).overlaps_any(obstacles) {
      any way in ways { joins_at(way, at, part, zones) }
    }
  })
    and if zones.size < limit and not part.overlaps_any(obstacles) {
      any way in ways { way == zones + [part] }
    }
}

// One of a solution's zones holds the pixel. Either one of ours grows into it, or it can be moved
// to the next position, where a new zone does.
proof fn cannot_reach(
  solution: [Rect],
  ways: [List<Rect>],
  pixel: Rect,
  zones: [Rect],
  bad: [Rect],
  obstacles: [Rect],
  limit: Int,
) {
  require is_bad_pixel(pixel, bad), are_enough(ways, pixel, zones, obstacles, limit)
  require every way in ways { is_dead_end(way, bad, obstacles, limit) }
  claim not (is_solution(solution, bad, obstacles, limit) and can_grow_into(zones, solution))

  if is_solution(solution, bad, obstacles, limit) and can_grow_into(zones, solution) {
    at = solution.find_where(zone => zone.has(pixel.left, pixel.bottom)) else 0
    if at < zones.size {
      // The way that joins the pixel to our zone at that position leads to the same solution.
      prove any way in ways { can_grow_into(way, solution) }
    } else {
      moved =
        solution[..zones.size] + [solution[at]] + solution[zones.size..at] + solution[at + 1..]
      prove is_solution(moved, bad, obstacles, limit)

      // The way that gives the pixel a zone of its own leads to the reordered solution.
      prove can_grow_into(zones + [pixel], moved)
    }
  }
}

proof fn all_ways_are_dead(
  ways: [List<Rect>],
  pixel: Rect,
  zones: [Rect],
  bad: [Rect],
  obstacles: [Rect],
  limit: Int,
) {
  require is_bad_pixel(pixel, bad), are_enough(ways, pixel, zones, obstacles, limit)
  require every way in ways { is_dead_end(way, bad, obstacles, limit) }
  claim is_dead_end(zones, bad, obstacles, limit) by {
    prove every solution: List<Rect> {
      not (is_solution(solution, bad, obstacles, limit) and can_grow_into(zones, solution))
    } by {
      cannot_reach(solution, ways, pixel, zones, bad, obstacles, limit)
    }
  }
}
