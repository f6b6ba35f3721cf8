// Chooses one amplifier's rectangles.
part proofs/cover

import ./areas { count_covered }
import ./counting { count_pixels, count_sacrificed }
import ./defects { Defects }
import ./geometry { Rect, covers, covers_all, is_within_bounds }
import ./margins { Grown, Margin, rects_of }
import ./merge
import ./refine
import ./zones

// The rules that one amplifier's rectangles have to keep.
pub spec fn keeps_rules(rects: [Rect], area: Rect, defects: Defects, limit: Int) -> Bool {
  rects.size <= limit
    and every x: Int, y: Int { is_right_at(covers(rects, x, y), area, defects, x, y) }
}

// Says whether an amplifier with this area is right to mask a pixel, or right to leave it.
pub spec fn is_right_at(is_masked: Bool, area: Rect, defects: Defects, x: Int, y: Int) -> Bool {
  if not area.has(x, y) { return not is_masked }
  if covers(defects.bad, x, y) { return is_masked }
  not (is_masked and covers(defects.protected, x, y))
}

pub spec fn is_hopeless(area: Rect, defects: Defects, limit: Int) -> Bool {
  every rects: List<Rect> { not keeps_rules(rects, area, defects, limit) }
}

spec fn is_arranged(rects: [Rect], area: Rect, bad: [Rect], obstacles: [Rect], limit: Int) -> Bool {
  zones.is_solution(rects, bad, obstacles, limit) and every rect in rects { area.contains(rect) }
}

// Returns the area's bad pixels, and its protected good ones.
fn bad_and_obstacles(area: Rect, defects: Defects) -> (List<Rect>, List<Rect>) {
  claim every x: Int, y: Int {
    covers(result.0, x, y) == (area.has(x, y) and covers(defects.bad, x, y))
  }

  claim every x: Int, y: Int {
    covers(result.1, x, y)
      == (area.has(x, y) and covers(defects.protected, x, y) and not covers(result.0, x, y))
  }

  // Sorting keeps the list's order from deciding ties.
  var bad = area.clip(defects.bad).sorted()
  bad.dedup()
  obstacles = area.clip(defects.protected).sorted().flat_map(protected => protected.without(bad))
  (bad, obstacles)
}

// Says whether `choose` would succeed, without the work of sparing good pixels.
pub fn can_fit(area: Rect, defects: Defects, limit: Size) -> Bool {
  claim result == not is_hopeless(area, defects, limit)

  (bad, obstacles) = bad_and_obstacles(area, defects)
  prove every rects: List<Rect> {
    if keeps_rules(rects, area, defects, limit) { zones.is_solution(rects, bad, obstacles, limit) }
  }

  zones.find(bad, obstacles, limit) is not none
}

// Returns at most `limit` rectangles within `area` that mask its bad pixels and none of its
// protected good ones, or none if that can't be done. They're chosen and sorted without regard to
// the margin. Then each grows by as much of it as those rules allow, and says if that cut it short.
pub fn choose(area: Rect, defects: Defects, limit: Size, margin: Margin = 0) -> List<Grown>? {
  require limit <= merge.half_batch
  claim if result is some(chosen) { keeps_rules(rects_of(chosen), area, defects, limit) }
  claim if result is none { is_hopeless(area, defects, limit) }

  (bad, obstacles) = bad_and_obstacles(area, defects)

  // If there are no zones, then no rectangles keep the rules.
  prove every rects: List<Rect> {
    if keeps_rules(rects, area, defects, limit) { zones.is_solution(rects, bad, obstacles, limit) }
  }

  plain = try arrange_with_and_without_obstacles(area, bad, obstacles, limit)
  plain.map(rect => margins.grow(rect, margin, area, obstacles))
}

// An obstacle can steer merging away from rectangles that would never have touched it. So this also
// tries with none, and takes those rectangles if they're allowed and mask fewer pixels.
fn arrange_with_and_without_obstacles(
  area: Rect,
  bad: [Rect],
  obstacles: [Rect],
  limit: Size,
) -> List<Rect>? {
  require limit <= merge.half_batch
  proved require every rect in bad { is_allowed(rect, area, obstacles) }
  claim if result is some(rects) { is_arranged(rects, area, bad, obstacles, limit) }
  claim if result is none { zones.has_no_solution(bad, obstacles, limit) }

  around = try arrange(area, bad, obstacles, limit)
  if obstacles.is_empty() { return around }

  if arrange(area, bad, [], limit) is some(alone)
      and alone.all(rect => is_allowed(rect, area, obstacles))
      and count_covered(area, alone) < count_covered(area, around) {
    return alone
  }

  around
}

// Returns sorted rectangles that hold the bad pixels and touch no obstacle, or none if there are
// none.
fn arrange(area: Rect, bad: [Rect], obstacles: [Rect], limit: Size) -> List<Rect>? {
  require limit <= merge.half_batch
  proved require every rect in bad { is_allowed(rect, area, obstacles) }
  claim if result is some(rects) { is_arranged(rects, area, bad, obstacles, limit) }
  claim if result is none { zones.has_no_solution(bad, obstacles, limit) }

  merged = merge.down_to(merge.join_columns(bad), limit, rect => is_allowed(rect, area, obstacles))
    else try merge_within_zones(bad, obstacles, limit)
  prove merged.all(rect => is_allowed(rect, area, obstacles))
  refine.improve(merged, bad, limit, rect => is_allowed(rect, area, obstacles)).sorted()
}

fn is_allowed(rect: Rect, area: Rect, obstacles: [Rect]) -> Bool {
  area.contains(rect) and not rect.overlaps_any(obstacles)
}

// Cheap joins can lead to a dead end among obstacles. Joins within a zone can't, since while there
// are more rectangles than zones, two of them share one.
fn merge_within_zones(bad: [Rect], obstacles: [Rect], limit: Size) -> List<Rect>? {
  require limit <= merge.half_batch  // With more zones than that, merging a half could get stuck.
  claim if result is some(rects) { zones.is_solution(rects, bad, obstacles, limit) }
  claim if result is some(rects) { is_within_bounds(rects, bad) }
  claim if result is none { zones.has_no_solution(bad, obstacles, limit) }

  found = try zones.find(bad, obstacles, limit)
  pieces = found.flat_map(zone => zone.clip(bad))
  prove merge.are_in_zones(pieces, limit, rect => found.any(zone => zone.contains(rect)))
  merge.down_to(pieces, limit, rect => found.any(zone => zone.contains(rect)))
    else panic("two pieces in one zone can always be joined")
}
