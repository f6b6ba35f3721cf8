// Counts pixels a rectangle at a time, which is quick however large the rectangles are.
import ./counting { count_pixels }
import ./geometry { Rect, covers, total_pixels }

// Counts the area's pixels that are in none of the holes.
pub fn count_outside(area: Rect, holes: [Rect]) -> i128 {
  claim result == count_pixels(area, (x, y) => not covers(holes, x, y))

  parts = area.without(holes)
  proof counting.count_of_parts(area, parts)
  proof counting.same_count(area, (x, y) => covers(parts, x, y), (x, y) => not covers(holes, x, y))
  total_pixels(parts)
}
