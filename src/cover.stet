// Chooses one amplifier's rectangles.
import ./defects { Defects }
import ./geometry { Rect }
import ./merge
import ./refine
import ./zones

// Returns at most `limit` rectangles within `area` that mask its bad pixels and none of its
// protected good ones, or none if that can't be done.
pub fn choose(area: Rect, defects: Defects, limit: Size) -> List<Rect>? {
  // Sorting keeps the list's order from deciding ties.
  var bad = area.clip(defects.bad).sorted()
  bad.dedup()
  obstacles = area.clip(defects.protected).sorted().flat_map(protected => protected.without(bad))

  merged = merge.down_to(merge.join_columns(bad), limit, rect => not rect.overlaps_any(obstacles))
    else try merge_within_zones(bad, obstacles, limit)
  refine.improve(merged, bad, limit, rect => not rect.overlaps_any(obstacles))
}

// Cheap joins can lead to a dead end among obstacles. Joins within a zone can't, since while there
// are more rectangles than zones, two of them share one.
fn merge_within_zones(bad: [Rect], obstacles: [Rect], limit: Size) -> List<Rect>? {
  found = try zones.find(bad, obstacles, limit)
  pieces = found.flat_map(zone => zone.clip(bad))
  merge.down_to(pieces, limit, rect => found.any(zone => zone.contains(rect)))
    else panic("two pieces in one zone can always be joined")
}
