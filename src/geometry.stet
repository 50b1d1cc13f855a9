// The map's coordinates, and the shapes that users draw in them.

// The world is a square, with x running east and y running south.
pub const world_size = 1 << 32

pub type Coordinate = Int where 0 <= it <= world_size
pub data Point { x: Coordinate, y: Coordinate }

pub type Geometry =
  | point(Point)
  | line(List<Point>)
  // The first ring is the outline, and the others are holes. Each ends at its own first point.
  | polygon(List<List<Point>>)

// What one tile shows of a shape. Cutting a line can leave several.
pub type Drawing = point(Point) | lines(List<List<Point>>) | polygon(List<List<Point>>)

// A rectangle, which includes its edges.
pub data Bounds { left: Coordinate, top: Coordinate, right: Coordinate, bottom: Coordinate }
  where left <= right and top <= bottom

pub fn Bounds.has(self, point: Point) -> Bool {
  @left <= point.x <= @right and @top <= point.y <= @bottom
}

pub fn Bounds.touches(self, other: Bounds) -> Bool {
  @left <= other.right and other.left <= @right and @top <= other.bottom and other.top <= @bottom
}

// Whether the other lies within these bounds. Their edges may touch.
pub spec fn Bounds.holds(self, other: Bounds) -> Bool {
  @left <= other.left and other.right <= @right and @top <= other.top and other.bottom <= @bottom
}

// The width or the height, whichever is greater. A point's is 0.
pub fn Bounds.extent(self) -> Int { max(@right - @left, @bottom - @top) }

// Unlike the extent or the area, this grows whenever any side moves outward.
pub fn Bounds.half_perimeter(self) -> Int { (@right - @left) + (@bottom - @top) }

// Moves each side outward, as far as there are coordinates.
pub fn Bounds.grown_by(self, distance: Coordinate) -> Bounds {
  Bounds {
    left: max(@left - distance, 0),
    top: max(@top - distance, 0),
    right: min(@right + distance, world_size),
    bottom: min(@bottom + distance, world_size),
  }
}

// These swap x and y, so that code for the left and right sides also serves the top and bottom.
pub fn Point.flipped(self) -> Point { Point { x: @y, y: @x } }

pub fn Bounds.flipped(self) -> Bounds {
  Bounds { left: @top, top: @left, right: @bottom, bottom: @right }
}

pub fn Bounds.nearest_to(self, point: Point) -> Point {
  Point { x: point.x.clamp(@left, @right), y: point.y.clamp(@top, @bottom) }
}

// These are the smallest bounds that have all of the points.
pub spec fn Bounds.is_around(self, points: [Point]) -> Bool {
  points.all(point => @has(point))
    and points.any(point => point.x == @left)
    and points.any(point => point.x == @right)
    and points.any(point => point.y == @top)
    and points.any(point => point.y == @bottom)
}

pub fn Bounds.around(points: [Point]) -> Bounds {
  require not points.is_empty()
  claim result.is_around(points)

  var left = points[0].x, top = points[0].y, right = left, bottom = top
  for point in points {
    (left, right) = (min(left, point.x), max(right, point.x))
    (top, bottom) = (min(top, point.y), max(bottom, point.y))
  }

  Bounds { left, top, right, bottom }
}
