// Why an area's pixels can be counted a rectangle or an amplifier at a time.
part of counting

pub proof fn same_count(area: Rect, one: fn(Int, Int) -> Bool, other: fn(Int, Int) -> Bool) {
  require every x: Int, y: Int {
    if area.has(x, y) { one(x, y) == other(x, y) }
  }

  claim count_pixels(area, one) == count_pixels(area, other)

  prove every y in area.bottom..area.top + 1 {
    count_in_row(area, y, one) == count_in_row(area, y, other)
  } by {
    count_same(range_list(area.left, area.right + 1), x => one(x, y), x => other(x, y))
  }
}

proof fn counts_add_up<T: Exact>(
  items: [T],
  whole: fn(T) -> Bool,
  one: fn(T) -> Bool,
  other: fn(T) -> Bool,
) {
  require every item in items { Int(whole(item)) == Int(one(item)) + Int(other(item)) }
  claim items.count(whole) == items.count(one) + items.count(other)

  if items.size > 0 { counts_add_up(items[..items.size - 1], whole, one, other) }
}

// The pixels around `part` add nothing to the count.
proof fn count_within(area: Rect, part: Rect, test: fn(Int, Int) -> Bool) {
  require area.contains(part),
    every x: Int, y: Int {
      if test(x, y) { part.has(x, y) }
    }

  claim count_pixels(area, test) == count_pixels(part, test)

  range_list_join(area.left, part.left, area.right + 1)
  range_list_join(part.left, part.right + 1, area.right + 1)
  prove every y: Int { count_in_row(area, y, test) == count_in_row(part, y, test) }

  range_list_join(area.bottom, part.bottom, area.top + 1)
  range_list_join(part.bottom, part.top + 1, area.top + 1)
  prove every y: Int {
    part.bottom <= y <= part.top or count_in_row(area, y, test) == 0
  }

  prove range_list(area.bottom, part.bottom).sum(y => count_in_row(area, y, test)) == 0
  prove range_list(part.top + 1, area.top + 1).sum(y => count_in_row(area, y, test)) == 0
}

pub proof fn count_of_two(
  area: Rect,
  whole: fn(Int, Int) -> Bool,
  one: fn(Int, Int) -> Bool,
  other: fn(Int, Int) -> Bool,
) {
  require every x: Int, y: Int {
    if area.has(x, y) { Int(whole(x, y)) == Int(one(x, y)) + Int(other(x, y)) }
  }

  claim count_pixels(area, whole) == count_pixels(area, one) + count_pixels(area, other)

  prove every y in area.bottom..area.top + 1 {
    count_in_row(area, y, whole) == count_in_row(area, y, one) + count_in_row(area, y, other)
  } by {
    counts_add_up(
      range_list(area.left, area.right + 1),
      x => whole(x, y),
      x => one(x, y),
      x => other(x, y),
    )
  }
}

pub proof fn count_of_all(area: Rect) {
  claim count_pixels(area, (_, _) => true) == area.pixel_count()

  prove every y: Int { count_in_row(area, y, (_, _) => true) == area.width() }
}

// Rectangles that don't overlap hold the sum of their pixels.
pub proof fn count_of_parts(area: Rect, parts: [Rect]) {
  require every x: Int, y: Int { times_covered(parts, x, y) <= Int(area.has(x, y)) }
  claim count_pixels(area, (x, y) => covers(parts, x, y)) == parts.sum(part => part.pixel_count())

  if parts.last() is some(last) {
    earlier = parts[..parts.size - 1]

    count_of_parts(area, earlier)
    count_of_two(
      area,
      (x, y) => covers(parts, x, y),
      (x, y) => covers(earlier, x, y),
      (x, y) => last.has(x, y),
    )
    count_within(area, last, (x, y) => last.has(x, y))
    same_count(last, (x, y) => last.has(x, y), (_, _) => true)
    count_of_all(last)
  }
}

// The amplifier at this position adds the count for its part of the area, and nothing else.
spec fn adds_its_part(area: Rect, camera: Camera, index: Size, test: fn(Int, Int) -> Bool) -> Bool {
  index < camera.amplifiers.size
    and count_on(camera.amplifiers[..index + 1], area, test)
      == count_on(camera.amplifiers[..index], area, test)
        + if camera.amplifiers[index].area.intersection(area) is some(part) {
          count_pixels(part, test)
        } else {
          0
        }
}

proof fn count_on_one_more(area: Rect, camera: Camera, index: Size, test: fn(Int, Int) -> Bool) {
  require index < camera.amplifiers.size, camera.has_no_overlap()
  claim adds_its_part(area, camera, index, test)

  (earlier, so_far) = (camera.amplifiers[..index], camera.amplifiers[..index + 1])
  if camera.amplifiers[index].area.intersection(area) is some(part) {
    count_of_two(
      area,
      (x, y) => is_on(so_far, x, y) and test(x, y),
      (x, y) => is_on(earlier, x, y) and test(x, y),
      (x, y) => part.has(x, y) and test(x, y),
    )

    count_within(area, part, (x, y) => part.has(x, y) and test(x, y))
    same_count(part, (x, y) => part.has(x, y) and test(x, y), test)
  } else {
    same_count(
      area,
      (x, y) => is_on(so_far, x, y) and test(x, y),
      (x, y) => is_on(earlier, x, y) and test(x, y),
    )
  }
}

// That goes for the bad pixels, and for those that any mask sacrifices.
pub proof fn count_by_amplifier(area: Rect, camera: Camera, index: Size, bad: [Rect]) {
  require index < camera.amplifiers.size
  claim every masked: List<Rect> {
    if camera.has_no_overlap() {
      adds_its_part(area, camera, index, (x, y) => covers(bad, x, y))
        and adds_its_part(
          area,
          camera,
          index,
          (x, y) => covers(masked, x, y) and not covers(bad, x, y),
        )
    }
  } by {
    count_on_one_more(area, camera, index, (x, y) => covers(bad, x, y))
    count_on_one_more(area, camera, index, (x, y) => covers(masked, x, y) and not covers(bad, x, y))
  }
}
