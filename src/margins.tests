import random
import ./samples { Small, pixel, pixels, rect, small_sensor }
import ./slow_model

const whole_sensor = rect(0, 65_535, 0, 65_535)

test "a rectangle grows on all four sides, as far as its amplifier's edges" {
  expect grow(pixel(10, 5), 0, rect(0, 49, 0, 9), []).rect == pixel(10, 5)
  expect grow(pixel(10, 5), 1, rect(0, 49, 0, 9), []).rect == rect(9, 11, 4, 6)
  expect grow(pixel(51, 8), 2, rect(50, 99, 0, 9), []).rect == rect(50, 53, 6, 9)
  expect grow(pixel(65_535, 0), 65_535, whole_sensor, []).rect == whole_sensor
}

test "an obstacle stops just the side that meets it" {
  expect grow(pixel(5, 5), 3, small_sensor, [pixel(4, 5)]).rect == rect(5, 8, 2, 8)
  expect grow(pixel(5, 5), 3, small_sensor, [pixel(8, 6)]).rect == rect(2, 7, 2, 8)
  expect grow(pixel(5, 5), 3, small_sensor, [pixel(6, 3)]).rect == rect(2, 8, 4, 8)
  expect grow(pixel(5, 5), 3, small_sensor, [rect(0, 11, 7, 11)]).rect == rect(2, 8, 2, 6)
  expect grow(pixel(5, 5), 3, small_sensor, [pixel(9, 5)]).rect == rect(2, 8, 2, 8)
}

test "an obstacle straight off a corner stops the top or the bottom, if nothing else does" {
  expect grow(pixel(5, 5), 3, small_sensor, [pixel(7, 7)]).rect == rect(2, 8, 2, 6)
  expect grow(pixel(5, 5), 3, small_sensor, [pixel(7, 7), pixel(7, 5)]).rect == rect(2, 6, 2, 8)
}

test "a rectangle grows as it would a pixel at a time" (seed: u64, margin: Small) {
  var rng = random.new(seed)
  area = rect(rng.below(8), 19 + rng.below(9), rng.below(8), 19 + rng.below(9))
  (left, bottom) = (8 + rng.below(9), 8 + rng.below(9))
  start = rect(left, left + rng.below(4), bottom, bottom + rng.below(4))
  obstacles = List
    .filled_by(rng.below(30), _ => {
      (x, y) = (rng.below(28), rng.below(28))
      rect(x, x + rng.below(3), y, y + rng.below(3))
    })
    .filter(obstacle => not obstacle.overlaps(start))

  expected = slow_model.grown(start, margin, pixels([area]).difference(pixels(obstacles)))
  is_cut_short = expected != slow_model.grown(start, margin, pixels([area]))
  expect grow(start, margin, area, obstacles) == Grown { rect: expected, is_cut_short }
}
