// What it means to count pixels. This is only for claims and none of it runs, so the choice of
// rectangles and the audit can both use its words without sharing any code.
part proofs/counting

import ./camera { Amplifier, Camera }
import ./defects { Defects }
import ./geometry { Rect, covers, times_covered }

pub spec fn count_in_row(area: Rect, y: Int, test: fn(Int, Int) -> Bool) -> Int {
  range_list(area.left, area.right + 1).count(x => test(x, y))
}

pub spec fn count_pixels(area: Rect, test: fn(Int, Int) -> Bool) -> Int {
  range_list(area.bottom, area.top + 1).sum(y => count_in_row(area, y, test))
}

pub spec fn is_on(amplifiers: [Amplifier], x: Int, y: Int) -> Bool {
  any amplifier in amplifiers { amplifier.area.has(x, y) }
}

// Counts only where the area is on one of these amplifiers.
pub spec fn count_on(amplifiers: [Amplifier], area: Rect, test: fn(Int, Int) -> Bool) -> Int {
  count_pixels(area, (x, y) => is_on(amplifiers, x, y) and test(x, y))
}

pub spec fn count_sacrificed(area: Rect, masked: [Rect], defects: Defects) -> Int {
  count_pixels(area, (x, y) => covers(masked, x, y) and not covers(defects.bad, x, y))
}
