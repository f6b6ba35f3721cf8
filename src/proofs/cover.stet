// How two of `choose`'s answers compare: with and without a margin, and with and without the
// protected areas.
part of cover

// A margin gives the same rectangles in the same order, each grown as far as it may be.
pub proof fn margin_only_grows(area: Rect, defects: Defects, limit: Size, margin: Margin) {
  require limit <= merge.half_batch
  claim if choose(area, defects, limit, 0) is some(plain)
      and choose(area, defects, limit, margin) is some(wide) {
    wide.size == plain.size and every index, start in plain {
      margins.is_grown(
        wide[index].rect,
        start.rect,
        margin,
        area,
        bad_and_obstacles(area, defects).1,
      )
    }
  }
}

// So whatever the rectangles cover without a margin, they cover with one.
pub proof fn margin_uncovers_nothing(area: Rect, defects: Defects, limit: Size, margin: Margin) {
  require limit <= merge.half_batch
  claim if choose(area, defects, limit, 0) is some(plain)
      and choose(area, defects, limit, margin) is some(wide) {
    covers_all(rects_of(wide), rects_of(plain))
  }

  margin_only_grows(area, defects, limit, margin)
}

// The rectangles that are said to be cut short are just those that were.
pub proof fn cut_short_is_exact(area: Rect, defects: Defects, limit: Size, margin: Margin) {
  require limit <= merge.half_batch
  claim if choose(area, defects, limit, 0) is some(plain)
      and choose(area, defects, limit, margin) is some(wide) {
    wide.size == plain.size and every index, grown in wide {
      grown.is_cut_short == margins.falls_short(grown.rect, plain[index].rect, margin, area)
    }
  }
}

// Protected areas cost nothing more if the rectangles for the bad pixels alone would spare them.
pub proof fn sparing_is_free(area: Rect, defects: Defects, limit: Size) {
  require limit <= merge.half_batch
  claim if choose(area, Defects { bad: defects.bad }, limit, 0) is some(alone)
      and choose(area, defects, limit, 0) is some(chosen)
      and keeps_rules(rects_of(alone), area, defects, limit) {
    count_sacrificed(area, rects_of(chosen), defects)
      <= count_sacrificed(area, rects_of(alone), defects)
  }

  if choose(area, Defects { bad: defects.bad }, limit, 0) is some(alone)
      and choose(area, defects, limit, 0) is some(chosen)
      and keeps_rules(rects_of(alone), area, defects, limit) {
    (bad, obstacles) = bad_and_obstacles(area, defects)
    prove bad_and_obstacles(area, Defects { bad: defects.bad }).0 == bad
    prove bad_and_obstacles(area, Defects { bad: defects.bad }).1.is_empty()
    prove arrange(area, bad, [], limit) == rects_of(alone)
    prove arrange_with_and_without_obstacles(area, bad, obstacles, limit) == rects_of(chosen)
    prove rects_of(alone).all(rect => is_allowed(rect, area, obstacles))

    // Both mask the same bad pixels, so the one that masks fewer pixels sacrifices fewer.
    masked_pixels_add_up(area, rects_of(alone), defects, limit)
    masked_pixels_add_up(area, rects_of(chosen), defects, limit)
  }
}

// The rectangles mask all of the area's bad pixels, and whatever else they mask is sacrificed.
proof fn masked_pixels_add_up(area: Rect, rects: [Rect], defects: Defects, limit: Int) {
  require keeps_rules(rects, area, defects, limit)
  claim count_pixels(area, (x, y) => covers(rects, x, y))
    == count_pixels(area, (x, y) => covers(defects.bad, x, y))
      + count_sacrificed(area, rects, defects)

  counting.count_of_two(
    area,
    (x, y) => covers(rects, x, y),
    (x, y) => covers(defects.bad, x, y),
    (x, y) => covers(rects, x, y) and not covers(defects.bad, x, y),
  )
}
