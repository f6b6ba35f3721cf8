// What a batch keeps true, and why merging within zones can't get stuck.
part of merge

spec fn Batch.covers(self, x: Int, y: Int) -> Bool {
  any entry in @rects { entry is some(rect) and rect.has(x, y) }
}

spec fn Batch.has_pair(self, first: Int, second: Int) -> Bool {
  any pair in @pairs.items() { pair.first == first and pair.second == second }
}

spec fn Batch.pairs_are_valid(self) -> Bool {
  every pair in @pairs.items() { pair.first < pair.second < @rects.size }
}

// Each allowed join is still on offer.
spec fn Batch.offers_all(self, is_allowed: fn(Rect) -> Bool) -> Bool {
  every second, later in @rects {
    every first in 0..second {
      if @rects[first] is some(one) and later is some(other) and is_allowed(one.joined(other)) {
        @has_pair(first, second)
      }
    }
  }
}

spec fn zone_of(rect: Rect, zones: [Rect]) -> Int {
  zones.find_where(zone => zone.contains(rect)) else zones.size
}

spec fn are_stuck(rects: [Rect], is_allowed: fn(Rect) -> Bool) -> Bool {
  every second, other in rects {
    every first in 0..second { not is_allowed(rects[first].joined(other)) }
  }
}

proof fn stuck_without_gaps(entries: [Rect?], is_allowed: fn(Rect) -> Bool) {
  require every second, later in entries {
    every first in 0..second {
      if entries[first] is some(one) and later is some(other) { not is_allowed(one.joined(other)) }
    }
  }

  claim are_stuck(entries.filter_map(entry => entry), is_allowed)

  if entries.last() is some(last) {
    earlier = entries[..entries.size - 1]
    stuck_without_gaps(earlier, is_allowed)
    kept = earlier.filter_map(entry => entry)
    if last is some(other) {
      prove every one in kept { not is_allowed(one.joined(other)) }
    }
  }
}

// If no two can be joined, then each is in a zone of its own.
proof fn fit_when_stuck(rects: [Rect], limit: Int, is_allowed: fn(Rect) -> Bool) {
  require are_in_zones(rects, limit, is_allowed)
  require are_stuck(rects, is_allowed)
  claim rects.size <= limit

  prove every zones: List<Rect> {
    if every rect: Rect { is_allowed(rect) == rect.is_inside_any(zones) } {
      rects.size <= zones.size
    }
  } by {
    pigeonhole_in_range(rects, rect => zone_of(rect, zones), 0, zones.size)
  }
}
