import ./samples { Corners, pixel, pixels, rect }

test "a pixel counts once, and only if it's in the area" (area: Corners, listed: List<Corners>) {
  rects = listed.map(each => each.rect())
  expect count_covered(area.rect(), rects) == pixels([area.rect()]).intersection(pixels(rects)).size
}

test "the largest area is counted at once" {
  largest = rect(0, 65_535, 0, 65_535)
  expect count_covered(largest, [pixel(9, 9), pixel(9, 9)]) == 1
  expect count_covered(largest, [largest, pixel(9, 9)]) == 65_536 * 65_536
}
