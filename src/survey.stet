// Finds how the bad pixels lie in some parts of an amplifier. Refining asks about the same parts
// again and again, and each answer takes a pass over the whole list, so the answers are kept.
import ./geometry { Rect, bounds, covers, is_within_bounds }

// Two rectangles, and how many fewer pixels they mask than one around both.
pub data Split { low: Rect, high: Rect, saving: Int }

pub type Survey {
  pub readonly bad: List<Rect>,
  known_bounds: Map<List<Rect>, Rect?>,
  known_splits: Map<List<Rect>, Split?>,
}
  claim every parts, known in @known_bounds { are_bounds_of(known, parts, @bad) }
  claim every parts, known in @known_splits { is_split_of(known, parts, @bad) }

// These hold each bad pixel in `parts`, and reach no further than the parts do.
pub spec fn are_bounds_of(found: Rect?, parts: [Rect], bad: [Rect]) -> Bool {
  (every x: Int, y: Int {
    if covers(bad, x, y) and covers(parts, x, y) { found is some(whole) and whole.has(x, y) }
  }) and if found is some(whole) { is_within_bounds([whole], parts) }
}

pub spec fn is_split_of(found: Split?, parts: [Rect], bad: [Rect]) -> Bool {
  if found is some(split) {
    is_within_bounds([split.low, split.high], parts) and every x: Int, y: Int {
      if covers(bad, x, y) and covers(parts, x, y) { split.low.has(x, y) or split.high.has(x, y) }
    }
  }
}

pub fn Survey.new(bad: [Rect]) -> Survey {
  claim result.bad == bad

  Survey { bad: copy bad, known_bounds: Map(), known_splits: Map() }
}

// Returns the bounds of the bad pixels in these parts, or none if there aren't any.
pub fn Survey.bounds_in(edit self, parts: List<Rect>) -> Rect? {
  claim @bad == old @bad and are_bounds_of(result, parts, @bad)

  @known_bounds.get_or_insert_by(parts, () => bounds(bad_in(parts, @bad)))
}

// Returns the best split of the bad pixels in these parts, or none if no split would save a pixel.
pub fn Survey.split_in(edit self, parts: List<Rect>) -> Split? {
  claim @bad == old @bad and is_split_of(result, parts, @bad)

  @known_splits.get_or_insert_by(parts, () => split_in_two(bad_in(parts, @bad)))
}

fn bad_in(parts: [Rect], bad: [Rect]) -> List<Rect> {
  claim every x: Int, y: Int {
    covers(result, x, y) == (covers(bad, x, y) and covers(parts, x, y))
  }

  claim is_within_bounds(result, parts)

  whole = bounds(parts) else return []
  inside = whole.clip(bad)
  parts.flat_map(part => part.clip(inside))
}

spec fn Split.divides(self, rects: [Rect]) -> Bool {
  is_within_bounds([@low, @high], rects) and every x: Int, y: Int {
    if covers(rects, x, y) { @low.has(x, y) or @high.has(x, y) }
  }
}

// Tries each cut between the rectangles, from left to right and then from bottom to top.
fn split_in_two(needed: [Rect]) -> Split? {
  claim if result is some(split) { split.divides(needed) }

  var best: Split? = none
  for ordered in [needed.sorted_by(rect => rect.left), needed.sorted_by(rect => rect.bottom)] {
    invariant if best is some(split) { split.divides(needed) }

    lows = running_bounds(ordered)
    highs = running_bounds(ordered.reversed()).reversed()
    for cut in 1..ordered.size {
      invariant if best is some(split) { split.divides(needed) }

      (low, high) = (lows[cut - 1], highs[cut])
      saving = low.joining_cost(high)
      if saving > (best?.saving else 0) { best = Split { low, high, saving } }
    }
  }

  best
}

// Returns the bounds of the first rectangle, of the first two, and so on.
fn running_bounds(take rects: List<Rect>) -> List<Rect> {
  claim result.size == old rects.size
  claim every at, whole in result {
    every earlier in 0..=at { whole.contains((old rects)[earlier]) }
  }

  claim every outer: Rect {
    if (old rects).all(rect => outer.contains(rect)) { result.all(whole => outer.contains(whole)) }
  }

  for index in 1..rects.size { rects[index] = rects[index].joined(rects[index - 1]) }

  rects
}
