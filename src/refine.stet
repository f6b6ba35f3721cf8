// Wins back good pixels after merging, whose early joins couldn't take the later ones into account.
import ./areas { count_covered }
import ./geometry { Rect, covers, covers_all }
import ./survey { Split, Survey }

// Whatever is inside an allowed rectangle is allowed too.
spec fn allows_parts(is_allowed: fn(Rect) -> Bool) -> Bool {
  every outer: Rect, inner: Rect {
    if is_allowed(outer) and outer.contains(inner) { is_allowed(inner) }
  }
}

// `rects` has to cover `bad`. The result does too, and masks no more pixels than they did.
pub fn improve(
  rects: [Rect],
  bad: [Rect],
  limit: Size,
  is_allowed: fn(Rect) -> Bool,
) -> List<Rect> {
  claim if covers_all(rects, bad) { covers_all(result, bad) }
  claim if rects.size <= limit { result.size <= limit }
  claim if allows_parts(is_allowed) and rects.all(rect => is_allowed(rect)) {
    result.all(rect => is_allowed(rect))
  }

  // Joining and shrinking never reach beyond this.
  area = geometry.bounds(rects) else return []
  var survey = Survey.new(bad)
  var best = shrink(rects, edit survey, limit)
  loop {
    invariant if allows_parts(is_allowed) and rects.all(rect => is_allowed(rect)) {
      best.all(rect => is_allowed(rect))
    }

    // Joining a pair frees a slot, which may save more somewhere else.
    var trials = List<List<Rect>>()
    for fewer in with_a_pair_joined(best, is_allowed) {
      invariant every trial in trials {
        (if covers_all(best, bad) { covers_all(trial, bad) })
          and (if best.size <= limit { trial.size <= limit })
          and if allows_parts(is_allowed) and best.all(rect => is_allowed(rect)) {
            trial.all(rect => is_allowed(rect))
          }
      }

      trials.push(shrink(fewer, edit survey, limit))
    }

    next = trials.min_by(trial => count_covered(area, trial)) else return best
    if count_covered(area, next) >= count_covered(area, best) { return best }
    best = next
  }
}

fn with_a_pair_joined(rects: [Rect], is_allowed: fn(Rect) -> Bool) -> List<List<Rect>> {
  claim every choice in result { choice.size <= rects.size and covers_all(choice, rects) }
  claim every choice in result {
    every rect in choice { is_allowed(rect) or rects.has(rect) }
  }

  var choices = List<List<Rect>>()
  for second in 0..rects.size {
    for first in 0..second {
      joined = rects[first].joined(rects[second])
      if is_allowed(joined) {
        choices.push([joined] + rects.filter(rect => not joined.contains(rect)))
      }
    }
  }

  choices
}

// Trims the rectangles, and splits them while there are slots to spare. Each result is inside one
// of `rects`, so it can't reach a protected pixel.
fn shrink(take rects: List<Rect>, edit survey: Survey, limit: Size) -> List<Rect> {
  claim survey.bad == old survey.bad
  claim if covers_all(old rects, survey.bad) { covers_all(result, survey.bad) }
  claim if old rects.size <= limit { result.size <= limit }
  claim every rect in result { rect.is_inside_any(old rects) }

  loop {
    invariant if covers_all(old rects, survey.bad) { covers_all(rects, survey.bad) }

    trim(edit rects, edit survey)
    if rects.size >= limit { return rects }
    (index, split) = choose_rect_to_split(rects, edit survey) else return rects
    rects[index] = split.low
    rects.push(split.high)
  }
}

spec fn only_one_at(index: Int, rects: [Rect], x: Int, y: Int) -> Bool {
  0 <= index < rects.size and every at, rect in rects { rect.has(x, y) == (at == index) }
}

// Returns the pixels that only the rectangle at `index` covers.
fn own_parts(index: Size, rects: [Rect]) -> List<Rect> {
  claim every x: Int, y: Int { covers(result, x, y) == only_one_at(index, rects, x, y) }
  claim every part in result { rects[index].contains(part) }

  rects[index].without(rects[..index] + rects[index + 1..])
}

fn trim(edit rects: List<Rect>, edit survey: Survey) {
  claim survey.bad == old survey.bad
  claim if covers_all(old rects, survey.bad) { covers_all(rects, survey.bad) }
  claim rects.size <= old rects.size
  claim every rect in rects { rect.is_inside_any(old rects) }

  for index in reverse 0..rects.size {
    match survey.bounds_in(own_parts(index, rects)) {
      some(trimmed) => rects[index] = trimmed
      none => _ = rects.remove(index)
    }
  }
}

// The split can stand in for the rectangle at `index`.
spec fn is_sound(split: Split, index: Int, rects: [Rect], bad: [Rect]) -> Bool {
  0 <= index < rects.size
    and rects[index].contains(split.low)
    and rects[index].contains(split.high)
    and every x: Int, y: Int {
      if covers(bad, x, y) and only_one_at(index, rects, x, y) {
        split.low.has(x, y) or split.high.has(x, y)
      }
    }
}

// Returns the position of the rectangle that it's best to split, or none if no split would save a
// pixel.
fn choose_rect_to_split(rects: [Rect], edit survey: Survey) -> (Size, Split)? {
  claim survey.bad == old survey.bad
  claim if result is some((index, split)) { is_sound(split, index, rects, survey.bad) }

  var best: (Size, Split)? = none
  for index in 0..rects.size {
    split = survey.split_in(own_parts(index, rects)) else continue
    if split.saving > (best?.1.saving else 0) { best = (index, split) }
  }

  best
}
