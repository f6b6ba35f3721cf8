// Rectangles of pixels. x grows to the right, and y grows upward.

// A defect file has 16 bits for each coordinate.
pub type Coordinate = Int where 0 <= it <= 65_535

// A rectangle includes all four of its edges, so it's never empty.
pub data Rect { left: Coordinate, right: Coordinate, bottom: Coordinate, top: Coordinate }
  where left <= right and bottom <= top
