// Shapes and cameras that several modules' tests use.
import random
import ./camera { Amplifier, Camera, Corner }
import ./defects { Defects, GuideBox }
import ./geometry { Coordinate, Rect }
import ./legacy { Mask }

pub fn rect(left: Coordinate, right: Coordinate, bottom: Coordinate, top: Coordinate) -> Rect {
  Rect { left, right, bottom, top }
}

pub fn pixel(x: Coordinate, y: Coordinate) -> Rect { rect(x, x, y, y) }

// Returns this many single pixels in the area, which may repeat.
pub fn scatter(edit rng: random.Rng, count: Size, area: Rect) -> List<Rect> {
  List.filled_by(count, _ => {
    pixel(area.left + rng.below(area.width()), area.bottom + rng.below(area.height()))
  })
}

// Turns each pixel into a square block, which doesn't change how many rectangles are needed.
pub fn enlarged(area: Rect, side: Int) -> Rect {
  rect(side * area.left, side * (area.right + 1) - 1, side * area.bottom, side * (area.top + 1) - 1)
}

// Lays out a file by hand, with a table for each amplifier. `filler` goes in the unused slots.
pub fn file_with(tables: [List<Rect>], filler: u8 = 0) -> List<u8> {
  var file = concat(["BPR1", [u8(tables.size)]])
  for slots in tables {
    file.push(u8(slots.size))
    for slot in slots {
      for number in [slot.left, slot.right, slot.bottom, slot.top] { file.put_be16(u16(number)) }
    }

    file.grow_by(8 * (8 - slots.size), filler)
  }

  file
}

pub fn one_amplifier(area: Rect, corner: Corner = :lower_left) -> Camera {
  Camera { amplifiers: [Amplifier { name: "A", area, corner }] }
}

pub type Outline = round | diamond | wedge | slanted

// An operator has to list such a shape a row at a time.
pub fn Outline.rows(self, x: Int, y: Int, radius: Int) -> List<Rect> {
  List.filled_by(2 * radius + 1, row => {
    up = row - radius
    half_chord = (radius * radius - up * up).isqrt()
    (left, right) = match self {
      :round => (-half_chord, half_chord)
      :diamond => (up.abs() - radius, radius - up.abs())
      :wedge => (-radius, -up)
      :slanted => (up, up)
    }

    rect(x + left, x + right, y + up, y + up)
  })
}

// Generated rectangles stay on a small sensor, so that they often meet.
pub const small_sensor = Rect { left: 0, right: 11, bottom: 0, top: 11 }

pub type Small = Int where 0 <= it <= 11
pub data Corners { x0: Small, x1: Small, y0: Small, y1: Small }

pub fn Corners.rect(self) -> Rect {
  rect(min(@x0, @x1), max(@x0, @x1), min(@y0, @y1), max(@y0, @y1))
}

// The slow and obvious meaning of a list of rectangles.
pub fn pixels(rects: [Rect]) -> Set<(Int, Int)> {
  var found = Set<(Int, Int)>()
  for area in rects {
    for x in area.left..=area.right {
      for y in area.bottom..=area.top { found.add((x, y)) }
    }
  }

  found
}

// Divides the small sensor unevenly among four amplifiers.
pub fn quadrants(corners: [Corner; 4]) -> Camera {
  Camera {
    amplifiers: [
      Amplifier { name: "A", area: rect(0, 7, 0, 8), corner: corners[0] },
      Amplifier { name: "B", area: rect(8, 11, 0, 8), corner: corners[1] },
      Amplifier { name: "C", area: rect(0, 7, 9, 11), corner: corners[2] },
      Amplifier { name: "D", area: rect(8, 11, 9, 11), corner: corners[3] },
    ],
  }
}

// The pixels of the small sensor that the old reader masks.
pub fn masked_pixels(mask: Mask) -> Set<(Int, Int)> {
  var masked = Set<(Int, Int)>()
  for y, row in mask.rows(small_sensor) {
    for x, is_masked in row {
      if is_masked { masked.add((x, y)) }
    }
  }

  masked
}

// One night's defects on the small sensor.
pub data Night { seed: u64, blemish: Corners, protected: Corners }

pub fn Night.defects(self) -> Defects {
  var rng = random.new(@seed)
  hot = List.filled_by(rng.below(60), _ => pixel(rng.below(12), rng.below(12)))
  Defects {
    bad: hot + [@blemish.rect()],
    protected: [@protected.rect(), pixel(rng.below(12), rng.below(12))],
  }
}

// Bad and protected pixels are mixed so closely that the largest amplifier needs about 8 slots.
pub fn crowded_night(seed: u64) -> Defects {
  var rng = random.new(seed), cells = List.filled_by(144, i => pixel(i % 12, i / 12))
  rng.shuffle(edit cells)
  Defects { bad: copy cells[..50], protected: copy cells[45..65 + rng.below(25)] }
}

// These defects always fit, but seldom with all of their boxes. Those often tie, overlap, span
// amplifiers and reach past the sensor.
pub fn starry_night(seed: u64) -> Defects {
  var rng = random.new(seed)
  bad = List.filled_by(20 + rng.below(40), _ => pixel(rng.below(12), rng.below(12)))
  boxes = List.filled_by(8, index => {
    (x, y) = (rng.below(12), rng.below(12))
    area =
      rect(max(x - rng.below(6), 0), x + rng.below(4), max(y - rng.below(6), 0), y + rng.below(4))
    GuideBox { name: "g{index + 6}", rank: 1 + rng.below(4), area }
  })

  Defects { bad, protected: [pixel(rng.below(12), rng.below(12))], boxes }
}
