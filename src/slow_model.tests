// Slow and obvious answers to judge the writer by. They call none of the program's own code.
import ./camera { Camera }
import ./defects { Defects, GuideBox }
import ./geometry { Rect }
import ./legacy { Mask }
import ./samples { masked_pixels, pixels, rect }
import ./tally { Tally }

// Counts what the old reader's mask gets wrong in this area of the small sensor.
pub fn count_mistakes(mask: Mask, area: Rect, defects: Defects) -> Tally {
  masked = masked_pixels(mask).intersection(pixels([area]))
  bad = pixels(defects.bad).intersection(pixels([area]))
  sacrificed = masked.difference(bad)
  Tally {
    missed: bad.difference(masked).size,
    sacrificed: sacrificed.size,
    protected_lost: sacrificed.intersection(pixels(defects.protected)).size,
  }
}

// Names the amplifiers on which no 8 rectangles would do.
pub fn crowded_names(camera: Camera, defects: Defects) -> List<Text> {
  camera.amplifiers
    .filter(amplifier => not can_fit(amplifier.area, defects, 8))
    .map(amplifier => amplifier.name)
}

// Says whether any `slots` rectangles could keep the rules on an amplifier with this area.
pub fn can_fit(area: Rect, defects: Defects, slots: Int) -> Bool {
  bad = pixels(defects.bad)
  allowed = pixels([area]).difference(pixels(defects.protected).difference(bad))
  var hopeless = Set<(List<(Int, Int)>, Int)>()
  can_cover(bad.intersection(allowed).keys().sorted(), allowed, slots, edit hopeless)
}

// Some rectangle has to hold the leftmost pixel, and it needn't reach further left than that.
fn can_cover(
  showing: List<(Int, Int)>,
  allowed: Set<(Int, Int)>,
  slots: Int,
  edit hopeless: Set<(List<(Int, Int)>, Int)>,
) -> Bool {
  (left, row) = showing.first() else return true
  if slots == 0 or hopeless.has((showing, slots)) { return false }

  for tried in tallest_rects(left, row, allowed) {
    rest = showing.filter(((x, y)) => x > tried.right or y < tried.bottom or y > tried.top)
    if can_cover(rest, allowed, slots - 1, edit hopeless) { return true }
  }

  hopeless.add((showing, slots))
  false
}

// For each width, returns the tallest rectangle of allowed pixels that has this one on its left
// edge.
fn tallest_rects(left: Int, row: Int, allowed: Set<(Int, Int)>) -> List<Rect> {
  var found = List<Rect>(), right = left
  while allowed.has((right, row)) {
    var bottom = row, top = row
    while is_clear(left, right, bottom - 1, allowed) { bottom -= 1 }
    while is_clear(left, right, top + 1, allowed) { top += 1 }
    found.push(rect(left, right, bottom, top))
    right += 1
  }

  found.reversed()
}

fn is_clear(left: Int, right: Int, y: Int, allowed: Set<(Int, Int)>) -> Bool {
  for x in left..=right {
    if not allowed.has((x, y)) { return false }
  }

  true
}

// Gives each box its turn, and says whether it's spared.
pub fn verdicts(camera: Camera, defects: Defects) -> List<(GuideBox, Bool)> {
  var decided = List<(GuideBox, Bool)>()
  for box in defects.boxes.sorted_by(each => each.name.bytes).sorted_by(each => each.rank) {
    spared = decided.filter(entry => entry.1).map(entry => entry.0.area)
    wanted = Defects { bad: defects.bad, protected: defects.protected + spared + [box.area] }
    decided.push((box, camera.amplifiers.all(amplifier => can_fit(amplifier.area, wanted, 8))))
  }

  decided
}

// Says whether a box would be blind if it were spared.
pub fn is_blind(box: GuideBox, camera: Camera, defects: Defects) -> Bool {
  good = pixels(camera.amplifiers.map(each => each.area)).difference(pixels(defects.bad))
  listed = pixels([box.area])
  listed.intersection(good).size <= listed.difference(good).size
}

// Moves each side out by a pixel, `margin` times over, if that adds only allowed pixels.
pub fn grown(start: Rect, margin: Int, allowed: Set<(Int, Int)>) -> Rect {
  var left: Int = start.left, right: Int = start.right
  var bottom: Int = start.bottom, top: Int = start.top
  for _ in 0..margin {
    if is_column_clear(left - 1, bottom, top, allowed) { left -= 1 }
    if is_column_clear(right + 1, bottom, top, allowed) { right += 1 }
    if is_clear(left, right, bottom - 1, allowed) { bottom -= 1 }
    if is_clear(left, right, top + 1, allowed) { top += 1 }
  }

  rect(left, right, bottom, top)
}

fn is_column_clear(x: Int, bottom: Int, top: Int, allowed: Set<(Int, Int)>) -> Bool {
  for y in bottom..=top {
    if not allowed.has((x, y)) { return false }
  }

  true
}

// Counts the pixels that are in any of the rectangles, a column at a time.
pub fn masked_count(rects: [Rect]) -> Int {
  var count = 0
  for x in 0..=(rects.map(area => area.right).max() else 0) {
    var next_row = 0
    for area in rects.filter(area => area.left <= x <= area.right).sorted_by(area => area.bottom) {
      count += max(area.top + 1 - max(area.bottom, next_row), 0)
      next_row = max(next_row, area.top + 1)
    }
  }

  count
}

fn around(one: Rect, other: Rect) -> Rect {
  rect(
    min(one.left, other.left),
    max(one.right, other.right),
    min(one.bottom, other.bottom),
    max(one.top, other.top),
  )
}

// Returns the fewest pixels that 8 rectangles can mask, by dealing these single pixels into groups
// in every way. `groups` holds their bounds so far, and `best` is the count to beat.
pub fn fewest_masked(bad: [Rect], groups: [Rect] = [], best: Int = Int.max_value()) -> Int {
  masked = masked_count(groups)
  if masked >= best { return best }
  next = bad.first() else return masked

  var fewest = best
  if groups.size < 8 { fewest = fewest_masked(bad[1..], groups + [next], fewest) }
  for index, group in groups {
    grown = groups[..index] + [around(group, next)] + groups[index + 1..]
    fewest = fewest_masked(bad[1..], grown, fewest)
  }

  fewest
}
