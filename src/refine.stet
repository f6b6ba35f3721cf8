// Wins back good pixels after merging, whose early joins couldn't take the later ones into account.
import ./geometry { Rect, bounds, covers, covers_all, total_pixels }

// Whatever is inside an allowed rectangle is allowed too.
spec fn allows_parts(is_allowed: fn(Rect) -> Bool) -> Bool {
  every outer: Rect, inner: Rect {
    if is_allowed(outer) and outer.contains(inner) { is_allowed(inner) }
  }
}

// `rects` has to cover `bad`. The result does too, and masks no more pixels than they did.
pub fn improve(
  rects: [Rect],
  bad: [Rect],
  limit: Size,
  is_allowed: fn(Rect) -> Bool,
) -> List<Rect> {
  claim if covers_all(rects, bad) { covers_all(result, bad) }
  claim if rects.size <= limit { result.size <= limit }
  claim if allows_parts(is_allowed) and rects.all(rect => is_allowed(rect)) {
    result.all(rect => is_allowed(rect))
  }

  var best = shrink(rects, bad, limit)
  loop {
    // Joining a pair frees a slot, which may save more somewhere else.
    trials = with_a_pair_joined(best, is_allowed).map(fewer => shrink(fewer, bad, limit))
    next = trials.min_by(trial => masked_count(trial)) else return best
    if masked_count(next) >= masked_count(best) { return best }
    best = next
  }
}

fn masked_count(rects: [Rect]) -> i128 {
  var parts = List<Rect>()
  for index, rect in rects { parts.append(rect.without(rects[..index])) }
  total_pixels(parts)
}

fn with_a_pair_joined(rects: [Rect], is_allowed: fn(Rect) -> Bool) -> List<List<Rect>> {
  claim every choice in result { choice.size <= rects.size and covers_all(choice, rects) }
  claim every choice in result {
    every rect in choice { is_allowed(rect) or rects.has(rect) }
  }

  var choices = List<List<Rect>>()
  for second in 0..rects.size {
    for first in 0..second {
      joined = rects[first].joined(rects[second])
      if is_allowed(joined) {
        choices.push([joined] + rects.filter(rect => not joined.contains(rect)))
      }
    }
  }

  choices
}

// Two rectangles that can stand in for the one at `index`.
data Split { index: Size, low: Rect, high: Rect, saving: Int }

// Trims the rectangles, and splits them while there are slots to spare. Each result is inside one
// of `rects`, so it can't reach a protected pixel.
fn shrink(take rects: List<Rect>, bad: [Rect], limit: Size) -> List<Rect> {
  claim if covers_all(old rects, bad) { covers_all(result, bad) }
  claim if old rects.size <= limit { result.size <= limit }
  claim every rect in result { rect.is_inside_any(old rects) }

  loop {
    invariant if covers_all(old rects, bad) { covers_all(rects, bad) }

    trim(edit rects, bad)
    if rects.size >= limit { return rects }
    split = best_split(rects, bad) else return rects
    rects[split.index] = split.low
    rects.push(split.high)
  }
}

spec fn only_one_at(index: Int, rects: [Rect], x: Int, y: Int) -> Bool {
  0 <= index < rects.size and every at, rect in rects { rect.has(x, y) == (at == index) }
}

// Returns the bad pixels that only the rectangle at `index` covers.
fn covered_only_by(index: Size, rects: [Rect], bad: [Rect]) -> List<Rect> {
  claim every x: Int, y: Int {
    covers(result, x, y) == (covers(bad, x, y) and only_one_at(index, rects, x, y))
  }

  inside = rects[index].clip(bad)
  rects[index].without(rects[..index] + rects[index + 1..]).flat_map(part => part.clip(inside))
}

fn trim(edit rects: List<Rect>, bad: [Rect]) {
  claim if covers_all(old rects, bad) { covers_all(rects, bad) }
  claim rects.size <= old rects.size
  claim every rect in rects { rect.is_inside_any(old rects) }

  for index in reverse 0..rects.size {
    invariant every rect in rects { rect.is_inside_any(old rects) }

    match bounds(covered_only_by(index, rects, bad)) {
      some(trimmed) => rects[index] = trimmed
      none => _ = rects.remove(index)
    }
  }
}

spec fn Split.is_sound(self, rects: [Rect], bad: [Rect]) -> Bool {
  @index < rects.size
    and rects[@index].contains(@low)
    and rects[@index].contains(@high)
    and every x: Int, y: Int {
      if covers(bad, x, y) and only_one_at(@index, rects, x, y) {
        @low.has(x, y) or @high.has(x, y)
      }
    }
}

// Returns none if no split would save a pixel.
fn best_split(rects: [Rect], bad: [Rect]) -> Split? {
  claim if result is some(split) { split.is_sound(rects, bad) }

  var best: Split? = none
  for index in 0..rects.size {
    invariant if best is some(split) { split.is_sound(rects, bad) }

    needed = covered_only_by(index, rects, bad)
    for ordered in [needed.sorted_by(rect => rect.left), needed.sorted_by(rect => rect.bottom)] {
      invariant if best is some(split) { split.is_sound(rects, bad) }

      lows = running_bounds(ordered)
      highs = running_bounds(ordered.reversed()).reversed()
      for cut in 1..ordered.size {
        invariant if best is some(split) { split.is_sound(rects, bad) }

        (low, high) = (lows[cut - 1], highs[cut])
        saving = low.joining_cost(high)
        if saving > (best?.saving else 0) { best = Split { index, low, high, saving } }
      }
    }
  }

  best
}

// Returns the bounds of the first rectangle, of the first two, and so on.
fn running_bounds(take rects: List<Rect>) -> List<Rect> {
  claim result.size == old rects.size
  claim every at, whole in result {
    every earlier in 0..=at { whole.contains((old rects)[earlier]) }
  }

  claim every outer: Rect {
    if (old rects).all(rect => outer.contains(rect)) { result.all(whole => outer.contains(whole)) }
  }

  for index in 1..rects.size { rects[index] = rects[index].joined(rects[index - 1]) }

  rects
}
