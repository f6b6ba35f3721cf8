import ./samples { Corners, pixel, pixels, rect }

fn merged(rects: [Rect], limit: Size, avoiding: [Rect] = []) -> List<Rect>? {
  found = try down_to(rects, limit, joined => not avoiding.any(area => area.overlaps(joined)))
  found.sorted()
}

const scattered = [pixel(0, 0), pixel(0, 9), pixel(3, 3)]

test "the cheapest pair is joined, and not the nearest" {
  expect merged(scattered, 2) == [rect(0, 0, 0, 9), pixel(3, 3)]
}

test "a pair that isn't allowed is passed over" {
  expect merged(scattered, 2, avoiding: [pixel(0, 8)]) == [rect(0, 3, 0, 3), pixel(0, 9)].sorted()
  expect merged(scattered, 1, avoiding: [pixel(0, 8)]) is none
}

test "what already fits is joined only where that's free" {
  expect merged([pixel(0, 0), pixel(0, 1), pixel(0, 3)], 8) == [rect(0, 0, 0, 1), pixel(0, 3)]
  expect merged([], 8) == []
}

test "long columns that are listed by the pixel become one rectangle each" {
  listed = List.filled_by(600, i => pixel(i % 3 * 40, i / 3))
  expect merged(listed, 8) == [0, 40, 80].map(x => rect(x, x, 0, 199))
}

test "merging loses no pixel" (listed: List<Corners>) {
  rects = listed.map(corners => corners.rect())
  expect merged(rects, 2) is some(found)
    and found.size <= 2
    and pixels(found).has_all(pixels(rects))
}
