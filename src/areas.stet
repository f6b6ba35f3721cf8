// Counts pixels a rectangle at a time, which is quick however large the rectangles are. All that
// chooses rectangles or boxes counts with this, and the audit never does.
import ./counting { count_pixels }
import ./geometry { Rect, covers }

// A pixel counts once for each rectangle that holds it. No list is long enough to overflow an i128.
pub fn total_pixels(rects: [Rect]) -> i128 {
  claim result == rects.sum(rect => rect.pixel_count())

  var total: i128 = 0
  for rect in rects { total += rect.pixel_count() }

  total
}

// Counts the area's pixels that are under any of the rectangles. Each pixel counts once.
pub fn count_covered(area: Rect, rects: [Rect]) -> i128 {
  claim result == count_pixels(area, (x, y) => covers(rects, x, y))

  uncovered = area.without(rects)
  proof counting.count_of_all(area)
  proof counting.count_of_parts(area, uncovered)
  proof counting.count_of_two(
    area,
    (_, _) => true,
    (x, y) => covers(rects, x, y),
    (x, y) => covers(uncovered, x, y),
  )
  area.pixel_count() - total_pixels(uncovered)
}
