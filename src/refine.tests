import ./samples { Corners, pixel, pixels, rect }

fn improved(rects: [Rect], bad: [Rect], limit: Size) -> List<Rect> {
  improve(rects, bad, limit, _ => true).sorted()
}

test "a spare slot splits a rectangle at its widest gap" {
  bad = [pixel(0, 0), pixel(0, 2), pixel(0, 9)]
  expect improved([rect(0, 5, 0, 9)], bad, 2) == [rect(0, 0, 0, 2), pixel(0, 9)]
}

test "a slot moves to where it saves more, if the join is allowed" {
  bad = [pixel(0, 0), pixel(2, 0), pixel(5, 5), pixel(9, 9)]
  start = [pixel(0, 0), pixel(2, 0), rect(5, 9, 5, 9)]
  expect improved(start, bad, 3) == [rect(0, 2, 0, 0), pixel(5, 5), pixel(9, 9)]
  expect improve(start, bad, 3, _ => false) == start
}

test "refining keeps every bad pixel, and never masks more" (
  start: [Corners; 3],
  listed: List<Corners>,
) {
  rects = start.map(corners => corners.rect())
  bad = listed.flat_map(corners => corners.rect().clip(rects))
  after = improved(rects, bad, 3)
  expect after.size <= 3 and pixels(after).has_all(pixels(bad))
  expect pixels(after).size <= pixels(rects).size
}

test "a split keeps the pixels of a rectangle that was trimmed away" {
  rects = [pixel(0, 0), rect(0, 1, 0, 1), pixel(0, 1)]
  expect improved(rects, rects, 3) == [rect(0, 1, 0, 1)]
}
