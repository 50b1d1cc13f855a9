// Cuts lines and rings to a square.
//
// Each cut is worked out exactly, from the two ends of the uncut segment, and is rounded once. It
// never depends on an earlier cut, which is why the squares on both sides of an edge agree.
import ./geometry { Bounds, Coordinate, Point }

// A y that needn't be a whole number.
data Fraction { numerator: i128, denominator: Int }

// Where the segment from a to b meets the vertical line at x. Swapping a and b changes nothing.
fn y_at(a: Point, b: Point, x: Coordinate) -> Fraction {
  require a.x != b.x, min(a.x, b.x) <= x <= max(a.x, b.x)

  Fraction {
    numerator: i128(a.y) * (b.x - x).abs() + i128(b.y) * (a.x - x).abs(),
    denominator: (b.x - a.x).abs(),
  }
}

fn Fraction.is_between(self, low: Coordinate, high: Coordinate) -> Bool {
  i128(low) * @denominator <= @numerator <= i128(high) * @denominator
}

// A half is rounded up.
fn Fraction.rounded(self) -> Coordinate {
  Int((2 * @numerator + @denominator) / (2 * @denominator))
}

// ## Lines

// Where the way from a to b comes in through the square's left or right side, if it does.
fn side_entry(a: Point, b: Point, square: Bounds) -> Point? {
  x = if a.x < square.left <= b.x {
    square.left
  } else if a.x > square.right >= b.x {
    square.right
  } else {
    return none
  }

  // Test before rounding, or a line that just misses a corner would seem to come in there.
  y = y_at(a, b, x)
  if y.is_between(square.top, square.bottom) { Point { x, y: y.rounded() } } else { none }
}

// The first point on the way from a to b that is in the square.
fn entry(a: Point, b: Point, square: Bounds) -> Point? {
  if square.has(a) { return a }
  side_entry(a, b, square)
    else side_entry(a.flipped(), b.flipped(), square.flipped()).map(point => point.flipped())
}

// Returns a path for each visit that the line makes to the square. If the line only touches the
// square, that path is one point, twice.
pub fn line(points: [Point], square: Bounds) -> List<List<Point>> {
  var paths = List<List<Point>>()
  for i in 1..points.size {
    (a, b) = (points[i - 1], points[i])
    start = entry(a, b, square) else continue
    end = entry(b, a, square) else panic("a segment meets a square from both ends or from neither")
    if i > 1 and square.has(a) { paths[paths.size - 1].push(end) } else { paths.push([start, end]) }
  }

  paths
}
