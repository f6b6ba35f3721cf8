// A curved or slanted edge takes hundreds of lines to list, and leaves a vast number of places to
// put a rectangle. These lists have known answers, and a test fails if it reaches stet's limit on
// steps before it has one.
import random
import ./audit
import ./defects { Defects }
import ./geometry { Rect }
import ./samples { Outline, one_amplifier, pixel, scatter }
import ./writer { TooFewSlots, make_file }

const amplifier = Rect { left: 0, right: 999, bottom: 0, top: 999 }
const camera = one_amplifier(amplifier)

type Center = Int where 200 <= it <= 799
type Radius = Int where 50 <= it <= 200
data Shape { outline: Outline, x: Center, y: Center, radius: Radius }

fn Shape.rows(self) -> List<Rect> { @outline.rows(@x, @y, @radius) }

// Grows a pixel's sides at random, for as long as they stay on the amplifier and clear of `avoid`.
fn clear_area(edit rng: random.Rng, avoid: [Rect]) -> Rect? {
  var area = pixel(rng.below(1000), rng.below(1000))
  if area.overlaps_any(avoid) { return none }
  for _ in 0..100 {
    larger = area.joined(pixel(rng.below(1000), rng.below(1000)))
    if not larger.overlaps_any(avoid) { area = larger }
  }

  area
}

test "defects that fit around protected shapes are written" (
  seed: u64,
  stars: [Shape; 3],
  blemish: Shape,
) {
  var rng = random.new(seed)
  protected = stars.flat_map(star => star.rows())
  planted = List.filled_by(8, _ => clear_area(edit rng, protected)).filter_map(area => area)
  anywhere = scatter(edit rng, 300, amplifier) + blemish.rows()
  defects = Defects { bad: planted.flat_map(area => area.clip(anywhere)), protected }
  expect audit.verify(camera, defects, make_file(camera, defects).file) succeeds
}

test "a bad shape in a protected area is refused" (blemish: Shape, reaches_edge: Bool) {
  bad = blemish.rows().map(row => if reaches_edge { Rect { ..row, bottom: 0 } } else { row })
  defects = Defects { bad, protected: [amplifier] }
  expect make_file(camera, defects) fails TooFewSlots { .. }
}
