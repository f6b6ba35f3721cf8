// Counts, pixel by pixel, what a mask gets wrong. The audit judges the choice of rectangles by
// this, so the two share no code beyond the basics of a Rect.
import ./counting { count_in_row, count_pixels, count_sacrificed, same_count }
import ./defects { Defects }
import ./geometry { Rect, covers }

// Which pixels are masked in one area of the sensor, with the bottom row first.
pub data Window { area: Rect, rows: List<List<Bool>> }
  where rows.size == area.height() and every row in rows { row.size == area.width() }

pub data Tally {
  missed: Int = 0,          // bad pixels that aren't masked
  sacrificed: Int = 0,      // good pixels that are masked
  protected_lost: Int = 0,  // sacrificed pixels that are in a protected area
}

pub fn Tally.is_safe(self) -> Bool { @missed == 0 and @protected_lost == 0 }

spec fn Window.masks(self, x: Int, y: Int) -> Bool {
  @area.has(x, y) and @rows[y - @area.bottom][x - @area.left]
}

spec fn Window.misses(self, defects: Defects, x: Int, y: Int) -> Bool {
  covers(defects.bad, x, y) and not @masks(x, y)
}

spec fn Window.sacrifices(self, defects: Defects, x: Int, y: Int) -> Bool {
  @masks(x, y) and not covers(defects.bad, x, y)
}

spec fn Window.loses_protected(self, defects: Defects, x: Int, y: Int) -> Bool {
  @sacrifices(defects, x, y) and covers(defects.protected, x, y)
}

// The guider doesn't see a bad pixel here, or lose a protected good one.
spec fn Window.is_harmless_at(self, defects: Defects, x: Int, y: Int) -> Bool {
  if covers(defects.bad, x, y) { return @masks(x, y) }
  not (covers(defects.protected, x, y) and @masks(x, y))
}

// These are the counts for all of `area`, if the masked pixels are those in `masked`.
pub spec fn Tally.is_exact(self, area: Rect, masked: [Rect], defects: Defects) -> Bool {
  @missed == count_pixels(area, (x, y) => covers(defects.bad, x, y) and not covers(masked, x, y))
    and @sacrificed == count_sacrificed(area, masked, defects)
    and @protected_lost == count_pixels(
      area,
      (x, y) => covers(masked, x, y)
        and not covers(defects.bad, x, y)
        and covers(defects.protected, x, y),
    )
    and if @missed == 0 and @protected_lost == 0 { is_harmless(area, masked, defects) }
}

pub spec fn is_harmless(area: Rect, masked: [Rect], defects: Defects) -> Bool {
  every x: Int, y: Int {
    if area.has(x, y) {
      if covers(defects.bad, x, y) {
        covers(masked, x, y)
      } else {
        not (covers(defects.protected, x, y) and covers(masked, x, y))
      }
    }
  }
}

// These rows, which start at the area's lower left, show just the pixels in `masked`.
pub spec fn shows(rows: [List<Bool>], area: Rect, masked: [Rect]) -> Bool {
  every up, row in rows {
    every across, is_masked in row {
      is_masked == covers(masked, area.left + across, area.bottom + up)
    }
  }
}

// Says which of the area's pixels in row y are in any of the rectangles.
fn paint_row(area: Rect, y: Int, rects: [Rect]) -> List<Bool> {
  require area.bottom <= y <= area.top
  claim result.size == area.width()
  claim every at, is_painted in result { is_painted == covers(rects, area.left + at, y) }

  var row = List.filled(area.width(), false)
  for index, rect in rects {
    // The row shows the rectangles that have been painted so far.
    invariant every at, is_painted in row {
      is_painted == covers(rects[..index], area.left + at, y)
    }

    if rect.bottom <= y <= rect.top {
      if area.intersection(rect) is some(part) {
        row[part.left - area.left..part.right - area.left + 1].fill(true)
      }
    }
  }

  row
}

fn Window.tally_row(self, y: Int, defects: Defects) -> Tally {
  require @area.bottom <= y <= @area.top
  claim result.missed == count_in_row(@area, y, (x, row) => @misses(defects, x, row))
  claim result.sacrificed == count_in_row(@area, y, (x, row) => @sacrifices(defects, x, row))
  claim result.protected_lost
    == count_in_row(@area, y, (x, row) => @loses_protected(defects, x, row))
  claim if result.is_safe() {
    every x: Int {
      if @area.has(x, y) { @is_harmless_at(defects, x, y) }
    }
  }

  masked = @rows[y - @area.bottom]
  bad = paint_row(@area, y, defects.bad)
  protected = paint_row(@area, y, defects.protected)
  var tally = Tally {}
  for at in 0..masked.size {
    invariant tally.missed
      == range_list(@area.left, @area.left + at).count(x => @misses(defects, x, y))
    invariant tally.sacrificed
      == range_list(@area.left, @area.left + at).count(x => @sacrifices(defects, x, y))
    invariant tally.protected_lost
      == range_list(@area.left, @area.left + at).count(x => @loses_protected(defects, x, y))

    invariant if tally.is_safe() {
      every x in @area.left..@area.left + at { @is_harmless_at(defects, x, y) }
    }

    is_sacrificed = masked[at] and not bad[at]
    tally.missed += Int(bad[at] and not masked[at])
    tally.sacrificed += Int(is_sacrificed)
    tally.protected_lost += Int(is_sacrificed and protected[at])
  }

  tally
}

pub fn Tally.add(edit self, other: Tally) {
  @missed += other.missed
  @sacrificed += other.sacrificed
  @protected_lost += other.protected_lost
}

fn touching(area: Rect, rects: [Rect]) -> List<Rect> {
  claim every x: Int, y: Int {
    if area.has(x, y) { covers(result, x, y) == covers(rects, x, y) }
  }

  rects.filter(rect => rect.overlaps(area))
}

pub fn count_bad(area: Rect, defects: Defects) -> Int {
  claim result == count_pixels(area, (x, y) => covers(defects.bad, x, y))

  nearby = touching(area, defects.bad)
  var count = 0
  for row in area.bottom..area.top + 1 {
    prove paint_row(area, row, nearby)
      == range_list(area.left, area.right + 1).map(x => covers(defects.bad, x, row))
    count += paint_row(area, row, nearby).count(is_bad => is_bad)
  }

  count
}

pub fn Window.tally(self, defects: Defects) -> Tally {
  claim result.missed == count_pixels(@area, (x, y) => @misses(defects, x, y))
  claim result.sacrificed == count_pixels(@area, (x, y) => @sacrifices(defects, x, y))
  claim result.protected_lost == count_pixels(@area, (x, y) => @loses_protected(defects, x, y))

  claim if result.is_safe() {
    every x: Int, y: Int {
      if @area.has(x, y) { @is_harmless_at(defects, x, y) }
    }
  }

  claim every masked: List<Rect> {
    if shows(@rows, @area, masked) { result.is_exact(@area, masked, defects) }
  } by {
    same_count(
      @area,
      (x, y) => @misses(defects, x, y),
      (x, y) => covers(defects.bad, x, y) and not covers(masked, x, y),
    )
    same_count(
      @area,
      (x, y) => @sacrifices(defects, x, y),
      (x, y) => covers(masked, x, y) and not covers(defects.bad, x, y),
    )
    same_count(
      @area,
      (x, y) => @loses_protected(defects, x, y),
      (x, y) => covers(masked, x, y)
        and not covers(defects.bad, x, y)
        and covers(defects.protected, x, y),
    )
  }

  // Each row goes through the whole list, so drop what's elsewhere first.
  nearby = Defects {
    bad: touching(@area, defects.bad),
    protected: touching(@area, defects.protected),
  }

  var total = Tally {}
  for row in @area.bottom..@area.top + 1 {
    invariant total.missed >= 0 and total.protected_lost >= 0
    invariant if total.is_safe() {
      every x: Int, y: Int {
        if @area.has(x, y) and y < row { @is_harmless_at(defects, x, y) }
      }
    }

    invariant total.missed == range_list(@area.bottom, row)
      .sum(y => count_in_row(@area, y, (x, at) => @misses(defects, x, at)))
    invariant total.sacrificed == range_list(@area.bottom, row)
      .sum(y => count_in_row(@area, y, (x, at) => @sacrifices(defects, x, at)))
    invariant total.protected_lost == range_list(@area.bottom, row)
      .sum(y => count_in_row(@area, y, (x, at) => @loses_protected(defects, x, at)))

    spec columns = range_list(@area.left, @area.right + 1)
    proof count_same(columns, x => @misses(nearby, x, row), x => @misses(defects, x, row))
    proof count_same(columns, x => @sacrifices(nearby, x, row), x => @sacrifices(defects, x, row))
    proof count_same(
      columns,
      x => @loses_protected(nearby, x, row),
      x => @loses_protected(defects, x, row),
    )
    total.add(@tally_row(row, nearby))
  }

  total
}
