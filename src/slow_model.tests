// Slow and obvious answers to judge the writer by. They call none of the program's own code.
import ./defects { Defects }
import ./geometry { Rect }
import ./samples { pixels, rect }

// Says whether any `slots` rectangles could keep the rules on an amplifier with this area.
pub fn can_fit(area: Rect, defects: Defects, slots: Int) -> Bool {
  bad = pixels(defects.bad)
  allowed = pixels([area]).difference(pixels(defects.protected).difference(bad))
  var hopeless = Set<(List<(Int, Int)>, Int)>()
  can_cover(bad.intersection(allowed).keys().sorted(), allowed, slots, edit hopeless)
}

// Some rectangle has to hold the leftmost pixel, and it needn't reach further left than that.
fn can_cover(
  showing: List<(Int, Int)>,
  allowed: Set<(Int, Int)>,
  slots: Int,
  edit hopeless: Set<(List<(Int, Int)>, Int)>,
) -> Bool {
  (left, row) = showing.first() else return true
  if slots == 0 or hopeless.has((showing, slots)) { return false }

  for tried in tallest_rects(left, row, allowed) {
    rest = showing.filter(((x, y)) => x > tried.right or y < tried.bottom or y > tried.top)
    if can_cover(rest, allowed, slots - 1, edit hopeless) { return true }
  }

  hopeless.add((showing, slots))
  false
}

// For each width, returns the tallest rectangle of allowed pixels that has this one on its left
// edge.
fn tallest_rects(left: Int, row: Int, allowed: Set<(Int, Int)>) -> List<Rect> {
  var found = List<Rect>(), right = left
  while allowed.has((right, row)) {
    var bottom = row, top = row
    while is_clear(left, right, bottom - 1, allowed) { bottom -= 1 }
    while is_clear(left, right, top + 1, allowed) { top += 1 }
    found.push(rect(left, right, bottom, top))
    right += 1
  }

  found.reversed()
}

fn is_clear(left: Int, right: Int, y: Int, allowed: Set<(Int, Int)>) -> Bool {
  for x in left..=right {
    if not allowed.has((x, y)) { return false }
  }

  true
}
