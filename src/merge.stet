// Reduces many rectangles to a few, by always joining the pair that masks the fewest new pixels.
import ./geometry { Rect, covers, covers_all }

// Comparing every pair is quadratic, so a longer list than this is first merged in halves.
const batch_size = 64

// Two rectangles, by their positions, and the number of pixels that joining them would add.
data Pair { cost: Int, first: Size, second: Size }

Pair is Ordered

// A rectangle that has been joined to another becomes none, so that positions never change.
data Batch { rects: List<Rect?> = [], pairs: Heap<Pair> = Heap() }

spec fn Batch.covers(self, x: Int, y: Int) -> Bool {
  any entry in @rects { entry is some(rect) and rect.has(x, y) }
}

fn Batch.add(edit self, rect: Rect) {
  claim @rects == old @rects + [some(rect)]

  for first, entry in @rects {
    other = entry else continue
    @pairs.push(
      Pair { cost: other.joining_cost(rect), first, second: @rects.size },
      (a, b) => a < b,
    )
  }

  @rects.push(rect)
}

fn merge_batch(rects: [Rect], limit: Size, is_allowed: fn(Rect) -> Bool) -> List<Rect>? {
  claim if result is some(merged) { merged.size <= limit and covers_all(merged, rects) }
  claim if result is some(merged) and rects.all(rect => is_allowed(rect)) {
    merged.all(rect => is_allowed(rect))
  }

  var batch = Batch {}, count = rects.size
  for index, rect in rects {
    invariant batch.rects.size == index and every at in 0..index { batch.rects[at] == rects[at] }

    batch.add(rect)
  }

  while batch.pairs.pop((a, b) => a < b) is some(pair) {
    invariant every x: Int, y: Int {
      if covers(rects, x, y) { batch.covers(x, y) }
    }

    invariant if rects.all(rect => is_allowed(rect)) {
      every entry in batch.rects {
        if entry is some(rect) { is_allowed(rect) }
      }
    }

    if count <= limit and pair.cost > 0 { break }
    first = batch.rects[pair.first] else continue
    second = batch.rects[pair.second] else continue
    joined = first.joined(second)
    if not is_allowed(joined) { continue }

    batch.rects[pair.first] = none
    batch.rects[pair.second] = none
    batch.add(joined)
    count -= 1
  }

  merged = batch.rects.filter_map(entry => entry)
  if merged.size <= limit { merged } else { none }
}

// Returns at most `limit` rectangles that contain all of these, making only those that are
// allowed. Returns none if it runs out of allowed pairs first, though another order might not have.
pub fn down_to(rects: [Rect], limit: Size, is_allowed: fn(Rect) -> Bool) -> List<Rect>? {
  claim if result is some(merged) { merged.size <= limit and covers_all(merged, rects) }
  claim if result is some(merged) and rects.all(rect => is_allowed(rect)) {
    merged.all(rect => is_allowed(rect))
  }

  if rects.size <= batch_size { return merge_batch(rects, limit, is_allowed) }

  ordered = sorted_along_longer_side(rects)
  middle = ordered.size / 2
  low = try down_to(ordered[..middle], batch_size / 2, is_allowed)
  high = try down_to(ordered[middle..], batch_size / 2, is_allowed)
  merge_batch(low + high, limit, is_allowed)
}

fn sorted_along_longer_side(rects: [Rect]) -> List<Rect> {
  is_tall = geometry.bounds(rects) is some(whole) and whole.height() > whole.width()
  rects.sorted_by(rect => if is_tall { rect.bottom } else { rect.left })
}

// Joins the rectangles that continue one another up a column, which masks no new pixel. Doing this
// first keeps ties between free joins from breaking up bad columns that stand side by side.
pub fn join_columns(rects: [Rect]) -> List<Rect> {
  claim every x: Int, y: Int { covers(result, x, y) == covers(rects, x, y) }

  var columns = List<Rect>()
  ordered = rects.sorted()
  for index, rect in ordered {
    invariant every x: Int, y: Int { covers(columns, x, y) == covers(ordered[..index], x, y) }
    invariant if columns.last() is some(last) {
      every later in ordered[index..] {
        (last.left, last.right, last.bottom) <= (later.left, later.right, later.bottom)
      }
    }

    if edit columns.last() is some(last) and continues_upward(last, rect) {
      last = last.joined(rect)
    } else {
      columns.push(rect)
    }
  }

  columns
}

fn continues_upward(lower: Rect, upper: Rect) -> Bool {
  lower.left == upper.left and lower.right == upper.right and upper.bottom <= lower.top + 1
}
