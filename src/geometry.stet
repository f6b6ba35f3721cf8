// Rectangles of pixels. x grows to the right, and y grows upward.

// A defect file has 16 bits for each coordinate.
pub type Coordinate = Int where 0 <= it <= 65_535

// A rectangle includes all four of its edges, so it's never empty.
pub data Rect { left: Coordinate, right: Coordinate, bottom: Coordinate, top: Coordinate }
  where left <= right and bottom <= top

Rect is Ordered

pub fn Rect.width(self) -> Int {
  claim every x: Int { @has(x, @bottom) == (0 <= x - @left < result) }

  @right - @left + 1
}

pub fn Rect.height(self) -> Int {
  claim every y: Int { @has(@left, y) == (0 <= y - @bottom < result) }

  @top - @bottom + 1
}

pub fn Rect.pixel_count(self) -> Int { @width() * @height() }

pub spec fn Rect.has(self, x: Int, y: Int) -> Bool { @left <= x <= @right and @bottom <= y <= @top }

pub spec fn covers(rects: [Rect], x: Int, y: Int) -> Bool {
  any rect in rects { rect.has(x, y) }
}

pub spec fn times_covered(rects: [Rect], x: Int, y: Int) -> Int {
  rects.count(rect => rect.has(x, y))
}

pub spec fn covers_all(rects: [Rect], others: [Rect]) -> Bool {
  every x: Int, y: Int {
    if covers(others, x, y) { covers(rects, x, y) }
  }
}

pub fn Rect.contains(self, other: Rect) -> Bool {
  claim result == every x: Int, y: Int {
    if other.has(x, y) { @has(x, y) }
  }

  prove other.has(other.left, other.bottom) and other.has(other.right, other.top)
  @left <= other.left and other.right <= @right and @bottom <= other.bottom and other.top <= @top
}

pub spec fn Rect.is_inside_any(self, others: [Rect]) -> Bool {
  any other in others { other.contains(self) }
}

// Whatever contains all of `others` contains all of `rects` too.
pub spec fn is_within_bounds(rects: [Rect], others: [Rect]) -> Bool {
  every outer: Rect {
    if every other in others { outer.contains(other) } {
      every rect in rects { outer.contains(rect) }
    }
  }
}

pub fn Rect.overlaps(self, other: Rect) -> Bool {
  claim result == any x: Int, y: Int { @has(x, y) and other.has(x, y) }

  spec corner = (max(@left, other.left), max(@bottom, other.bottom))
  prove (@has(corner.0, corner.1) and other.has(corner.0, corner.1))
    == (corner.0 <= min(@right, other.right) and corner.1 <= min(@top, other.top))
  @left <= other.right and other.left <= @right and @bottom <= other.top and other.bottom <= @top
}

pub fn Rect.overlaps_any(self, others: [Rect]) -> Bool {
  claim result == any x: Int, y: Int { @has(x, y) and covers(others, x, y) }

  others.any(other => @overlaps(other))
}

pub fn Rect.intersection(self, other: Rect) -> Rect? {
  claim every x: Int, y: Int {
    (result is some(shared) and shared.has(x, y)) == (@has(x, y) and other.has(x, y))
  }

  if not @overlaps(other) { return none }
  Rect {
    left: max(@left, other.left),
    right: min(@right, other.right),
    bottom: max(@bottom, other.bottom),
    top: min(@top, other.top),
  }
}

// Returns the smallest rectangle that contains both.
pub fn Rect.joined(self, other: Rect) -> Rect {
  Rect {
    left: min(@left, other.left),
    right: max(@right, other.right),
    bottom: min(@bottom, other.bottom),
    top: max(@top, other.top),
  }
}

// Counts the pixels that joining the two would add.
pub fn Rect.joining_cost(self, other: Rect) -> Int {
  shared = if @intersection(other) is some(both) { both.pixel_count() } else { 0 }
  @joined(other).pixel_count() - @pixel_count() - other.pixel_count() + shared
}

// Returns the smallest rectangle that contains them all, or none if there aren't any.
pub fn bounds(rects: [Rect]) -> Rect? {
  claim (result is none) == rects.is_empty()
  claim if result is some(whole) {
    every outer: Rect {
      outer.contains(whole) == every rect in rects { outer.contains(rect) }
    }
  }

  var whole = try rects.first()
  for rect in rects { whole = whole.joined(rect) }
  whole
}

// Returns the parts of `rects` that are inside this one.
pub fn Rect.clip(self, rects: [Rect]) -> List<Rect> {
  claim every x: Int, y: Int { covers(result, x, y) == (@has(x, y) and covers(rects, x, y)) }
  claim every part in result { @contains(part) }

  rects.filter_map(rect => @intersection(rect))
}

// Cuts this rectangle across its longer side, or returns none if it's a single pixel.
pub fn Rect.halves(self) -> (Rect, Rect)? {
  claim (result is none) == (@left == @right and @bottom == @top)
  claim if result is some((one, other)) {
    every x: Int, y: Int { @has(x, y) == (one.has(x, y) or other.has(x, y)) }
  }

  if @width() > @height() {
    middle = (@left + @right) / 2
    (Rect { ..self, right: middle }, Rect { ..self, left: middle + 1 })
  } else if @height() > 1 {
    middle = (@bottom + @top) / 2
    (Rect { ..self, top: middle }, Rect { ..self, bottom: middle + 1 })
  } else {
    none
  }
}

// Returns the parts of this rectangle that are left of, right of, below and above a hole in it.
fn Rect.around(self, hole: Rect) -> List<Rect> {
  require @contains(hole)

  var parts = List<Rect>()
  parts.reserve(4)
  if @left < hole.left { parts.push(Rect { ..self, right: hole.left - 1 }) }
  if hole.right < @right { parts.push(Rect { ..self, left: hole.right + 1 }) }
  if @bottom < hole.bottom {
    parts.push(Rect { ..hole, bottom: @bottom, top: hole.bottom - 1 })
  }

  if hole.top < @top { parts.push(Rect { ..hole, bottom: hole.top + 1, top: @top }) }
  parts
}

// Says whether a pixel is in one of these parts, and in none of the holes that are listed with it.
spec fn is_uncut(parts: [(Rect, List<Rect>)], x: Int, y: Int) -> Bool {
  any entry in parts { entry.0.has(x, y) and not covers(entry.1, x, y) }
}

spec fn times_pending(parts: [(Rect, List<Rect>)], x: Int, y: Int) -> Int {
  parts.count(entry => entry.0.has(x, y))
}

// Returns this rectangle's pixels that are in none of the holes, as rectangles that don't overlap.
pub fn Rect.without(self, holes: [Rect]) -> List<Rect> {
  claim every x: Int, y: Int {
    covers(result, x, y) == (@has(x, y) and not covers(holes, x, y))
  }

  claim every x: Int, y: Int { times_covered(result, x, y) <= 1 }

  // Refining asks this over and over, and usually no hole is in the way.
  if not @overlaps_any(holes) { return [self] }

  var kept = List<Rect>()
  var pending: List<(Rect, List<Rect>)> = [(self, @clip(holes).sorted())]
  while pending.pop() is some((part, inside)) {
    invariant every x: Int, y: Int {
      (covers(kept, x, y) or is_uncut(pending, x, y)) == (@has(x, y) and not covers(holes, x, y))
    }

    invariant every x: Int, y: Int {
      times_covered(kept, x, y) + times_pending(pending, x, y) <= 1
    }

    invariant every entry in pending {
      every hole in entry.1 { entry.0.contains(hole) }
    }

    // Cutting at the middle hole leaves about half of the others on each side, as in a quicksort.
    hole = inside.get(inside.size / 2) else {
      kept.push(part)
      continue
    }

    around = part.around(hole)
    prove every x: Int, y: Int {
      covers(around, x, y) == (part.has(x, y) and not hole.has(x, y))
    }

    prove every x: Int, y: Int { times_covered(around, x, y) <= Int(part.has(x, y)) }

    spec waiting = pending
    for index, rest in around {
      invariant every x: Int, y: Int {
        times_pending(pending, x, y)
          == times_pending(waiting, x, y) + times_covered(around[..index], x, y)
      }

      invariant every x: Int, y: Int {
        is_uncut(pending, x, y)
          == (is_uncut(waiting, x, y)
            or (covers(around[..index], x, y) and not covers(inside, x, y)))
      }

      pending.push((rest, rest.clip(inside)))
    }
  }

  kept
}
