import ./samples { Corners, pixel, pixels, rect }

expect bounds([]) is none
expect bounds([pixel(3, 9), rect(5, 6, 1, 2)]) == rect(3, 6, 1, 9)
expect rect(0, 65_535, 0, 65_535).pixel_count() == 4_294_967_296

test "cutting out holes leaves each other pixel exactly once" (
  outer: Corners,
  inner: List<Corners>,
) {
  holes = inner.map(corners => corners.rect())
  parts = outer.rect().without(holes)
  expected = pixels([outer.rect()]).difference(pixels(holes))
  expect pixels(parts) == expected
  expect parts.sum(part => part.pixel_count()) == expected.size
}
