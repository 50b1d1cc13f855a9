// The map's coordinates, and the shapes that users draw in them.

// The world is a square, with x running east and y running south.
pub const world_size = 1 << 32

pub type Coordinate = Int where 0 <= it <= world_size
pub data Point { x: Coordinate, y: Coordinate }

pub type Geometry =
  | point(Point)
  | line(List<Point>)
  // The first ring is the outline, and the others are holes. Each ends at its own first point.
  | polygon(List<List<Point>>)
