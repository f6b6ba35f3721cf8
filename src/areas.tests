import ./samples { Corners, pixel, pixels, rect }

test "a pixel outside the holes counts once" (area: Corners, listed: List<Corners>) {
  holes = listed.map(each => each.rect())
  expect count_outside(area.rect(), holes) == pixels([area.rect()]).difference(pixels(holes)).size
}

test "the largest area is counted at once" {
  expect count_outside(rect(0, 65_535, 0, 65_535), [pixel(9, 9), pixel(9, 9)])
    == 65_536 * 65_536 - 1
}
