// An exhaustive search for a few rectangles, called zones, that hold every bad pixel and touch no
// obstacle. It pays little heed to how many good pixels they hold.
part proofs/zones

import ./areas { total_pixels }
import ./geometry { Rect, covers, covers_all, is_within_bounds }

pub spec fn is_solution(zones: [Rect], bad: [Rect], obstacles: [Rect], limit: Int) -> Bool {
  are_allowed(zones, obstacles, limit) and covers_all(zones, bad)
}

spec fn are_allowed(zones: [Rect], obstacles: [Rect], limit: Int) -> Bool {
  zones.size <= limit and every zone in zones { not zone.overlaps_any(obstacles) }
}

pub spec fn has_no_solution(bad: [Rect], obstacles: [Rect], limit: Int) -> Bool {
  every zones: List<Rect> { not is_solution(zones, bad, obstacles, limit) }
}

// Returns at most `limit` zones, or none if there's no such set.
//
// However long the list, a few dozen of its pixels usually decide the answer. So this searches
// among just the pixels that earlier tries have missed, and stretches what it finds over the rest.
pub fn find(bad: [Rect], obstacles: [Rect], limit: Size) -> List<Rect>? {
  claim if result is some(found) { is_solution(found, bad, obstacles, limit) }
  claim if result is some(found) { is_within_bounds(found, bad) }
  claim if result is none { has_no_solution(bad, obstacles, limit) }

  var awkward = List<Rect>()
  loop {
    invariant every pixel in awkward { is_bad_pixel(pixel, bad) }

    var zones = try search([], awkward, obstacles, limit)
    missed = stretch(edit zones, bad, obstacles, limit) else return zones
    awkward.push(missed)
  }
}

// Grows the zones, and adds others, until they hold all of these single pixels. Returns none if
// there's no way to.
fn search(zones: [Rect], pixels: [Rect], obstacles: [Rect], limit: Size) -> List<Rect>? {
  proved require are_allowed(zones, obstacles, limit) and every pixel in pixels { is_pixel(pixel) }
  claim if result is some(found) { is_solution(found, pixels, obstacles, limit) }
  claim if result is some(found) { is_within_bounds(found, zones + pixels) }
  claim if result is none { is_dead_end(zones, pixels, obstacles, limit) }

  // Some zone has to hold each pixel, so it's enough to try the ways to add any one of them.
  choices = pixels
    .filter(pixel => not pixel.overlaps_any(zones))
    .map(pixel => ways_to_add(pixel, zones, obstacles, limit))
  fewest = choices.min_by(ways => ways.size) else return copy zones
  for index, grown in fewest {
    invariant every tried in fewest[..index] { is_dead_end(tried, pixels, obstacles, limit) }

    if search(grown, pixels, obstacles, limit) is some(found) { return found }
  }

  prove every pixel in pixels {
    if are_enough(fewest, pixel, zones, obstacles, limit) {
      is_dead_end(zones, pixels, obstacles, limit)
    }
  } by {
    all_ways_are_dead(fewest, pixel, zones, pixels, obstacles, limit)
  }

  none
}

// Grows the zones over the bad pixels, with no going back. Returns a pixel that there was no way to
// add, or none if the zones now hold them all.
fn stretch(edit zones: List<Rect>, bad: [Rect], obstacles: [Rect], limit: Size) -> Rect? {
  proved require are_allowed(zones, obstacles, limit) and is_within_bounds(zones, bad)
  claim if result is some(missed) { is_bad_pixel(missed, bad) }
  claim if result is none { is_solution(zones, bad, obstacles, limit) }
  claim is_within_bounds(zones, bad)

  var pending = copy bad
  while pending.pop() is some(part) {
    invariant covers_all(bad, pending) and is_within_bounds(pending, bad)
    invariant every x: Int, y: Int {
      if covers(bad, x, y) { covers(zones, x, y) or covers(pending, x, y) }
    }

    if part.overlaps_any(zones) {
      pending.append(part.without(zones))
    } else if ways_to_add(part, zones, obstacles, limit).first() is some(grown) {
      zones = grown
    } else {
      (one, other) = part.halves() else return part
      pending.extend([one, other])
    }
  }

  none
}

// Returns what the zones would be with `part` joined to each one that can take it, the cheapest
// first, and then with `part` as a zone of its own.
fn ways_to_add(part: Rect, zones: [Rect], obstacles: [Rect], limit: Size) -> List<List<Rect>> {
  claim are_enough(result, part, zones, obstacles, limit)
  claim every way in result { is_way_to_add(way, part, zones, obstacles, limit) }

  var ways = List<List<Rect>>()
  for index, zone in zones {
    invariant every way in ways { is_way_to_add(way, part, zones, obstacles, limit) }
    invariant every at in 0..index {
      if not zones[at].joined(part).overlaps_any(obstacles) {
        any way in ways { joins_at(way, at, part, zones) }
      }
    }

    joined = zone.joined(part)
    if not joined.overlaps_any(obstacles) {
      var grown = copy zones
      grown[index] = joined
      ways.push(grown)
    }
  }

  ways.sort_by(way => total_pixels(way))
  if zones.size < limit and not part.overlaps_any(obstacles) { ways.push(zones + [part]) }
  ways
}
