// Wins back good pixels after merging, whose early joins couldn't take the later ones into account.
import ./geometry { Rect, bounds }

// `rects` has to cover `bad`. The result does too, and masks no more pixels than they did.
pub fn improve(
  rects: [Rect],
  bad: [Rect],
  limit: Size,
  is_allowed: fn(Rect) -> Bool,
) -> List<Rect> {
  var best = shrink(rects, bad, limit)
  loop {
    // Joining a pair frees a slot, which may save more somewhere else.
    trials = with_a_pair_joined(best, is_allowed).map(fewer => shrink(fewer, bad, limit))
    next = trials.min_by(trial => masked_count(trial)) else return best
    if masked_count(next) >= masked_count(best) { return best }
    best = next
  }
}

fn masked_count(rects: [Rect]) -> Int {
  var count = 0
  for index, rect in rects {
    count += rect.without(rects[..index]).sum(part => part.pixel_count())
  }

  count
}

fn with_a_pair_joined(rects: [Rect], is_allowed: fn(Rect) -> Bool) -> List<List<Rect>> {
  var choices = List<List<Rect>>()
  for second in 0..rects.size {
    for first in 0..second {
      joined = rects[first].joined(rects[second])
      if is_allowed(joined) {
        choices.push([joined] + rects.filter(rect => not joined.contains(rect)))
      }
    }
  }

  choices
}

// Two rectangles that can stand in for the one at `index`.
data Split { index: Size, low: Rect, high: Rect, saving: Int }

// Trims the rectangles, and splits them while there are slots to spare. Each result is inside one
// of `rects`, so it can't reach a protected pixel.
fn shrink(take rects: List<Rect>, bad: [Rect], limit: Size) -> List<Rect> {
  loop {
    trim(edit rects, bad)
    if rects.size >= limit { return rects }
    split = best_split(rects, bad) else return rects
    rects[split.index] = split.low
    rects.push(split.high)
  }
}

// Returns the bad pixels that only the rectangle at `index` covers.
fn covered_only_by(index: Size, rects: [Rect], bad: [Rect]) -> List<Rect> {
  inside = rects[index].clip(bad)
  rects[index].without(rects[..index] + rects[index + 1..]).flat_map(part => part.clip(inside))
}

fn trim(edit rects: List<Rect>, bad: [Rect]) {
  for index in reverse 0..rects.size {
    match bounds(covered_only_by(index, rects, bad)) {
      some(trimmed) => rects[index] = trimmed
      none => _ = rects.remove(index)
    }
  }
}

// Returns none if no split would save a pixel.
fn best_split(rects: [Rect], bad: [Rect]) -> Split? {
  var best: Split? = none
  for index in 0..rects.size {
    needed = covered_only_by(index, rects, bad)
    for ordered in [needed.sorted_by(rect => rect.left), needed.sorted_by(rect => rect.bottom)] {
      lows = running_bounds(ordered)
      highs = running_bounds(ordered.reversed()).reversed()
      for cut in 1..ordered.size {
        (low, high) = (lows[cut - 1], highs[cut])
        saving = low.joining_cost(high)
        if saving > (best?.saving else 0) { best = Split { index, low, high, saving } }
      }
    }
  }

  best
}

// Returns the bounds of the first rectangle, of the first two, and so on.
fn running_bounds(take rects: List<Rect>) -> List<Rect> {
  for index in 1..rects.size { rects[index] = rects[index].joined(rects[index - 1]) }
  rects
}
