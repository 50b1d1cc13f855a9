// Short ways for tests to write coordinates, and plain ways to measure a drawing.
import ./geometry { Bounds, Point }

pub fn path(pairs: [(Int, Int)]) -> List<Point> { pairs.map(((x, y)) => Point { x, y }) }

pub fn square_at(left: Int, top: Int, size: Int) -> Bounds {
  Bounds { left, top, right: left + size, bottom: top + size }
}

pub fn outline_of(bounds: Bounds) -> List<Point> {
  Bounds { left, top, right, bottom } = bounds
  path([(left, top), (right, top), (right, bottom), (left, bottom), (left, top)])
}

// This uses floats and a different method from the program's.
pub fn distance_to_path(spot: Point, points: [Point]) -> F64 {
  var nearest = F64.infinity()
  for i in 1..points.size {
    (a, b) = (points[i - 1], points[i])
    (dx, dy, x, y) = (F64(b.x - a.x), F64(b.y - a.y), F64(spot.x - a.x), F64(spot.y - a.y))
    share = if a == b { 0.0 } else { ((x * dx + y * dy) / (dx * dx + dy * dy)).clamp(0.0, 1.0) }
    nearest = min(nearest, ((x - share * dx).powi(2) + (y - share * dy).powi(2)).sqrt())
  }

  nearest
}

// Whether a viewer fills the spot, by the even-odd rule.
pub fn is_filled(spot: Point, rings: [List<Point>]) -> Bool { winding(spot, rings) % 2 != 0 }

// How many times the rings go around a spot that isn't on any of them.
pub fn winding(spot: Point, rings: [List<Point>]) -> Int {
  var turns = 0
  for ring in rings {
    for i in 1..ring.size {
      (a, b) = (ring[i - 1], ring[i])
      side = i128(b.x - a.x) * (spot.y - a.y) - i128(b.y - a.y) * (spot.x - a.x)
      if a.y <= spot.y < b.y and side > 0 { turns += 1 }
      if b.y <= spot.y < a.y and side < 0 { turns -= 1 }
    }
  }

  turns
}
