import random
import ./samples { Corners, Outline, pixel, pixels, rect, scatter, small_sensor }
import ./slow_model

fn chosen_rects(area: Rect, defects: Defects, limit: Size) -> List<Rect>? {
  rects_of(try choose(area, defects, limit))
}

test "a cover keeps the rules, whatever the list's order" (
  seed: u64,
  area: Corners,
  protected: Corners,
) {
  var rng = random.new(seed)
  defects = Defects { bad: scatter(edit rng, 30, small_sensor), protected: [protected.rect()] }
  bad = pixels(defects.bad).intersection(pixels([area.rect()]))
  forbidden = pixels(defects.protected).difference(pixels(defects.bad))

  found = choose(area.rect(), defects, 4)
  expect choose(area.rect(), Defects { ..defects, bad: defects.bad.reversed() }, 4) == found
  expect (found is not none) == slow_model.can_fit(area.rect(), defects, 4)
  if found is some(chosen) {
    rects = rects_of(chosen)
    masked = pixels(rects)
    expect rects.size <= 4 and pixels([area.rect()]).has_all(masked)
    expect masked.has_all(bad) and not masked.has_any(forbidden)
  }
}

test "a dead end of cheap joins isn't a refusal" {
  // Joining the two in the middle is free, but then neither of the others can join anything.
  defects = Defects {
    bad: [pixel(0, 0), pixel(2, 0), pixel(2, 1), pixel(4, 1)],
    protected: [pixel(1, 1), pixel(3, 0)],
  }

  expect chosen_rects(small_sensor, defects, 2)?.sorted() == [rect(0, 2, 0, 0), rect(2, 4, 1, 1)]
}

// Returns the choices without and with a protected pixel that the first of them spares.
fn both_choices(bad: [Rect], protected: Rect) -> (List<Rect>, List<Rect>) {
  area = rect(0, 39, 0, 39)
  alone = chosen_rects(area, Defects { bad }, 8) else panic("nothing is protected")
  around = chosen_rects(area, Defects { bad, protected: [protected] }, 8) else panic("it's spared")
  expect not protected.overlaps_any(alone)
  (alone, around)
}

test "rectangles that were chosen around a protected pixel stay if they lose fewer" {
  xs = [2, 2, 4, 6, 8, 13, 18, 19, 20, 26, 27, 32, 34]
  ys = [20, 29, 6, 22, 35, 12, 27, 2, 15, 5, 0, 32, 1]
  (alone, around) = both_choices(List.filled_by(13, i => pixel(xs[i], ys[i])), pixel(20, 6))
  expect (pixels(alone).size, pixels(around).size) == (13 + 121, 13 + 113)
}

test "rectangles that were chosen around a protected pixel stay if it's a tie" {
  xs = [1, 2, 3, 4, 6, 7, 7, 7, 8, 8, 9, 10, 11]
  ys = [2, 1, 11, 0, 2, 7, 8, 9, 6, 11, 8, 0, 5]
  (alone, around) = both_choices(List.filled_by(13, i => pixel(xs[i], ys[i])), pixel(7, 3))
  expect pixels(alone).size == pixels(around).size
  expect alone.has(rect(7, 8, 6, 11)) and around.has(rect(7, 9, 6, 9))
}

test "bad pixels in a protected area are masked exactly, while the slots last" {
  diagonal = List.filled_by(9, i => pixel(i, i))
  defects = Defects { bad: diagonal, protected: [small_sensor] }
  expect chosen_rects(small_sensor, defects, 9) == diagonal
  expect choose(small_sensor, defects, 8) is none
}

test "eight ragged columns cost nothing, as with the old writer" (seed: u64) {
  var rng = random.new(seed), bad = List<Rect>()
  for x in 0..8 {
    bottom = rng.below(20)
    for y in bottom..=bottom + rng.below(20) { bad.push(pixel(x, y)) }
  }

  expect chosen_rects(rect(0, 7, 0, 39), Defects { bad }, 8) is some(rects)
    and pixels(rects) == pixels(bad)
}

// Merging meets a dead end here, so the answer has to come from the search for zones.
test "hot pixels around two slanted protected strips are covered promptly" {
  area = rect(0, 999, 0, 999)
  protected = Outline.slanted.rows(400, 600, 150) + Outline.slanted.rows(600, 400, 150)
  var rng = random.new(7)
  bad = scatter(edit rng, 80, area)
  expect choose(area, Defects { bad, protected }, 8) is not none
}

test "a large ragged patch in a protected area is refused promptly" {
  area = rect(0, 300, 0, 300)
  steps = List.filled_by(300, i => rect(0, i, 0, 300 - i))
  expect choose(area, Defects { bad: steps, protected: [area] }, 8) is none
}
