// Shapes and cameras that several modules' tests use.
import ./camera { Amplifier, Camera, Corner }
import ./geometry { Coordinate, Rect }

pub fn rect(left: Coordinate, right: Coordinate, bottom: Coordinate, top: Coordinate) -> Rect {
  Rect { left, right, bottom, top }
}

pub fn pixel(x: Coordinate, y: Coordinate) -> Rect { rect(x, x, y, y) }

pub fn one_amplifier(area: Rect, corner: Corner = :lower_left) -> Camera {
  Camera { amplifiers: [Amplifier { name: "A", area, corner }] }
}
