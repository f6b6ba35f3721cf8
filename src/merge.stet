// Reduces many rectangles to a few, by always joining the pair that masks the fewest new pixels.
part proofs/merge

import ./geometry { Rect, covers, covers_all }

// Comparing every pair is quadratic, so a longer list than this is first merged in halves.
const batch_size = 64

// Each half is merged down to this many.
pub const half_batch = batch_size / 2

// Two rectangles, by their positions, and the number of pixels that joining them would add.
data Pair { cost: Int, first: Size, second: Size }

Pair is Ordered

// A rectangle that has been joined to another becomes none, so that positions never change.
data Batch { rects: List<Rect?> = [], pairs: Heap<Pair> = Heap() }

// A rectangle is allowed just if it's inside one of at most `limit` zones, and all of these are.
pub spec fn are_in_zones(rects: [Rect], limit: Int, is_allowed: fn(Rect) -> Bool) -> Bool {
  rects.all(rect => is_allowed(rect)) and any zones: List<Rect> {
    zones.size <= limit and every rect: Rect { is_allowed(rect) == rect.is_inside_any(zones) }
  }
}

fn Batch.add(edit self, rect: Rect) {
  claim @rects == old @rects + [some(rect)]
  claim if (old self).pairs_are_valid() { @pairs_are_valid() }
  claim every first: Size, second: Size {
    if (old self).has_pair(first, second) { @has_pair(first, second) }
  }

  claim every first, entry in old @rects {
    if entry is not none { @has_pair(first, old @rects.size) }
  }

  for first, entry in @rects {
    invariant every done in 0..first {
      if @rects[done] is not none { @has_pair(done, @rects.size) }
    }

    other = entry else continue
    @pairs.push(
      Pair { cost: other.joining_cost(rect), first, second: @rects.size },
      (a, b) => a < b,
    )
  }

  @rects.push(rect)
}

fn merge_batch(rects: [Rect], limit: Size, is_allowed: fn(Rect) -> Bool) -> List<Rect>? {
  claim if are_in_zones(rects, limit, is_allowed) { result is not none }
  claim if result is some(merged) { merged.size <= limit and covers_all(merged, rects) }
  claim if result is some(merged) and rects.all(rect => is_allowed(rect)) {
    merged.all(rect => is_allowed(rect))
  }

  var batch = Batch {}, count = rects.size
  for index, rect in rects {
    invariant batch.rects.size == index and every at in 0..index { batch.rects[at] == rects[at] }
    invariant batch.rects.count(entry => entry is not none) == index
    invariant batch.pairs_are_valid() and batch.offers_all(is_allowed)

    batch.add(rect)
  }

  while batch.pairs.pop((a, b) => a < b) is some(pair) {
    invariant every x: Int, y: Int {
      if covers(rects, x, y) { batch.covers(x, y) }
    }

    invariant if rects.all(rect => is_allowed(rect)) {
      every entry in batch.rects {
        if entry is some(rect) { is_allowed(rect) }
      }
    }

    invariant batch.rects.count(entry => entry is not none) == count
    invariant batch.pairs_are_valid()
    invariant batch.offers_all(is_allowed)

    if count <= limit and pair.cost > 0 { break }
    first = batch.rects[pair.first] else continue
    second = batch.rects[pair.second] else continue
    joined = first.joined(second)
    if not is_allowed(joined) { continue }

    batch.rects[pair.first] = none
    batch.rects[pair.second] = none
    batch.add(joined)
    count -= 1
  }

  merged = batch.rects.filter_map(entry => entry)
  prove if are_in_zones(rects, limit, is_allowed) and count > limit { false } by {
    stuck_without_gaps(batch.rects, is_allowed)
    fit_when_stuck(merged, limit, is_allowed)
  }

  if merged.size <= limit { merged } else { none }
}

// Returns at most `limit` rectangles that contain all of these, making only those that are
// allowed. Returns none if it runs out of allowed pairs first, though another order might not have.
pub fn down_to(rects: [Rect], limit: Size, is_allowed: fn(Rect) -> Bool) -> List<Rect>? {
  claim if are_in_zones(rects, min(limit, half_batch), is_allowed) { result is not none }
  claim if result is some(merged) { merged.size <= limit and covers_all(merged, rects) }
  claim if result is some(merged) and rects.all(rect => is_allowed(rect)) {
    merged.all(rect => is_allowed(rect))
  }

  if rects.size <= batch_size { return merge_batch(rects, limit, is_allowed) }

  ordered = sorted_along_longer_side(rects)
  middle = ordered.size / 2
  low = try down_to(ordered[..middle], half_batch, is_allowed)
  high = try down_to(ordered[middle..], half_batch, is_allowed)
  merge_batch(low + high, limit, is_allowed)
}

fn sorted_along_longer_side(rects: [Rect]) -> List<Rect> {
  is_tall = geometry.bounds(rects) is some(whole) and whole.height() > whole.width()
  rects.sorted_by(rect => if is_tall { rect.bottom } else { rect.left })
}

// Joins the rectangles that continue one another up a column, which masks no new pixel. Doing this
// first keeps ties between free joins from breaking up bad columns that stand side by side.
pub fn join_columns(rects: [Rect]) -> List<Rect> {
  claim every x: Int, y: Int { covers(result, x, y) == covers(rects, x, y) }

  var columns = List<Rect>()
  ordered = rects.sorted()
  for index, rect in ordered {
    invariant every x: Int, y: Int { covers(columns, x, y) == covers(ordered[..index], x, y) }
    invariant if columns.last() is some(last) {
      every later in ordered[index..] {
        (last.left, last.right, last.bottom) <= (later.left, later.right, later.bottom)
      }
    }

    if edit columns.last() is some(last) and continues_upward(last, rect) {
      last = last.joined(rect)
    } else {
      columns.push(rect)
    }
  }

  columns
}

fn continues_upward(lower: Rect, upper: Rect) -> Bool {
  lower.left == upper.left and lower.right == upper.right and upper.bottom <= lower.top + 1
}
