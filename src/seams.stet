// The terms for saying which points a cut line has, and lemmas about them. tile_rules.stet uses
// them to prove that a line meets the seam between two tiles at one point.
part of clip

// `second` is east or south of `first`. The edge's two ends are left out, since a line that crosses
// another edge can be rounded to one of them, and never come into the second square.
pub spec fn is_along_shared_edge(point: Point, first: Bounds, second: Bounds) -> Bool {
  is_along_shared_side(point, first, second)
    or is_along_shared_side(point.flipped(), first.flipped(), second.flipped())
}

spec fn is_along_shared_side(point: Point, west: Bounds, east: Bounds) -> Bool {
  west.right == point.x == east.left
    and west.top == east.top
    and west.bottom == east.bottom
    and west.top < point.y < west.bottom
}

pub spec fn has_point(paths: [List<Point>], point: Point) -> Bool {
  any path in paths { path.has(point) }
}

// The point is one of the line's own in the box, or is where the line crosses one of its edges.
pub spec fn belongs_in_cut(point: Point, points: [Point], box: Bounds) -> Bool {
  (points.size > 1 and points.has(point) and box.has(point))
    or any i in 1..points.size { crosses_edge_at(points[i - 1], points[i], point, box) }
}

// `area` is the square with its margin.
pub spec fn belongs_in_line(point: Point, points: [Point], square: Bounds, area: Bounds) -> Bool {
  belongs_in_cut(point, points, square) or belongs_in_cut(point, points, area)
}

pub proof fn cuts_agree_along_edge(points: [Point], point: Point, first: Bounds, second: Bounds) {
  require is_along_shared_edge(point, first, second)
  claim belongs_in_cut(point, points, first) == belongs_in_cut(point, points, second)
}

// A box has none of a line whose bounds it doesn't touch.
pub proof fn distant_line_is_absent(points: [Point], bounds: Bounds, box: Bounds) {
  require every point in points { bounds.has(point) }
  claim every point: Point {
    box.touches(bounds) or not belongs_in_cut(point, points, box)
  }

  prove every i in 1..points.size {
    every point: Point {
      box.touches(bounds) or not crosses_edge_at(points[i - 1], points[i], point, box)
    }
  } by {
    crossing_is_between_ends(points[i - 1].flipped(), points[i].flipped(), box.flipped())
  }
}

proof fn crossing_is_between_ends(a: Point, b: Point, box: Bounds) {
  claim every x: Coordinate {
    if reaches_edge(a, b, x, box.top, box.bottom) {
      min(a.y, b.y) <= box.bottom and box.top <= max(a.y, b.y)
    }
  }
}

// ## Crossing an edge

spec fn width(a: Point, b: Point) -> Int { (b.x - a.x).abs() }

// The segment's exact y at x, times its width.
spec fn scaled_y(a: Point, b: Point, x: Int) -> Int {
  if a.x < b.x {
    a.y * (b.x - a.x) + (b.y - a.y) * (x - a.x)
  } else {
    b.y * (a.x - b.x) + (a.y - b.y) * (x - b.x)
  }
}

// The segment crosses or touches the vertical edge at x, and doesn't run along it.
pub spec fn reaches_edge(a: Point, b: Point, x: Int, top: Int, bottom: Int) -> Bool {
  a.x != b.x
    and min(a.x, b.x) <= x <= max(a.x, b.x)
    and top * width(a, b) <= scaled_y(a, b, x) <= bottom * width(a, b)
}

// It reaches the edge, and `point` is the whole-number point that is nearest to where it does.
spec fn crosses_at(a: Point, b: Point, point: Point, top: Int, bottom: Int) -> Bool {
  reaches_edge(a, b, point.x, top, bottom)
    and -width(a, b) < 2 * (point.y * width(a, b) - scaled_y(a, b, point.x)) <= width(a, b)
}

pub spec fn nearest_crossing(
  a: Point,
  b: Point,
  x: Coordinate,
  top: Coordinate,
  bottom: Coordinate,
) -> Point {
  require reaches_edge(a, b, x, top, bottom)
  claim result.x == x and crosses_at(a, b, result, top, bottom)

  Point { x, y: (2 * scaled_y(a, b, x) + width(a, b)) / (2 * width(a, b)) }
}

// ## Entering a box
//
// A side is the left or the right one, and an edge is any of the four.

spec fn crosses_side_at(a: Point, b: Point, point: Point, box: Bounds) -> Bool {
  (point.x == box.left or point.x == box.right) and crosses_at(a, b, point, box.top, box.bottom)
}

spec fn crosses_edge_at(a: Point, b: Point, point: Point, box: Bounds) -> Bool {
  crosses_side_at(a, b, point, box)
    or crosses_side_at(a.flipped(), b.flipped(), point.flipped(), box.flipped())
}

spec fn comes_in_side_at(a: Point, b: Point, point: Point, box: Bounds) -> Bool {
  crosses_side_at(a, b, point, box) and (a.x < box.left == point.x or a.x > box.right == point.x)
}

spec fn comes_in_at(a: Point, b: Point, point: Point, box: Bounds) -> Bool {
  comes_in_side_at(a, b, point, box)
    or comes_in_side_at(a.flipped(), b.flipped(), point.flipped(), box.flipped())
}

// Its sign says which side of the line through a and b the spot (x, y) is on.
spec fn side_of(a: Point, b: Point, x: Int, y: Int) -> Int {
  (b.x - a.x) * (y - a.y) - (b.y - a.y) * (x - a.x)
}

// A segment misses a box just if it's wholly past one edge, or has all four corners on one side.
spec fn meets(a: Point, b: Point, box: Bounds) -> Bool {
  p = side_of(a, b, box.left, box.top)
  q = side_of(a, b, box.right, box.top)
  r = side_of(a, b, box.left, box.bottom)
  s = side_of(a, b, box.right, box.bottom)
  min(a.x, b.x) <= box.right
    and box.left <= max(a.x, b.x)
    and min(a.y, b.y) <= box.bottom
    and box.top <= max(a.y, b.y)
    and min(min(p, q), min(r, s)) <= 0 <= max(max(p, q), max(r, s))
}

spec fn comes_in_side(a: Point, b: Point, box: Bounds) -> Bool {
  (a.x < box.left and reaches_edge(a, b, box.left, box.top, box.bottom))
    or (a.x > box.right and reaches_edge(a, b, box.right, box.top, box.bottom))
}

proof fn ways_to_meet(a: Point, b: Point, box: Bounds) {
  claim meets(a, b, box)
    == (box.has(a)
      or comes_in_side(a, b, box)
      or comes_in_side(a.flipped(), b.flipped(), box.flipped()))

  // Once the order of these products is known, the rest is linear.
  Bounds { left, top, right, bottom } = box
  (dx, dy) = (b.x - a.x, b.y - a.y)
  scaling_orders(dy, left - a.x, right - a.x, dx)
  scaling_orders(dx, top - a.y, bottom - a.y, dy)
}

// A segment that crosses a square's edge meets any area around that square.
proof fn crossing_meets_area(a: Point, b: Point, square: Bounds, area: Bounds) {
  require area.holds(square)
  claim every point: Point {
    if crosses_edge_at(a, b, point, square) { meets(a, b, area) }
  }

  every_crossing_is_an_end(a, b, square)
  ways_to_meet(a, b, square)
  ways_to_meet(b, a, square)
  prove if meets(a, b, square) { meets(a, b, area) } by {
    (dx, dy) = (b.x - a.x, b.y - a.y)
    scaling_orders(dy, area.left - a.x, area.right - a.x, square.left - a.x)
    scaling_orders(dy, area.left - a.x, area.right - a.x, square.right - a.x)
    scaling_orders(dx, area.top - a.y, area.bottom - a.y, square.top - a.y)
    scaling_orders(dx, area.top - a.y, area.bottom - a.y, square.bottom - a.y)
  }
}

spec fn keeps_order(factor: Int, u: Int, v: Int) -> Bool {
  (factor * u < factor * v) == ((factor > 0 and u < v) or (factor < 0 and u > v))
    and (factor * u == factor * v) == (factor == 0 or u == v)
}

proof fn scaling_orders(factor: Int, low: Int, high: Int, end: Int) {
  claim keeps_order(factor, low, high)
  claim keeps_order(factor, low, 0), keeps_order(factor, high, 0)
  claim keeps_order(factor, low, end), keeps_order(factor, high, end)
}

proof fn every_crossing_is_an_end(a: Point, b: Point, box: Bounds) {
  claim every point: Point {
    if crosses_edge_at(a, b, point, box) {
      box.has(point)
        and (point == a
          or point == b
          or comes_in_at(a, b, point, box)
          or comes_in_at(b, a, point, box))
    }
  } by {
    side_crossing_is_an_end(a, b, point, box)

    // The top and bottom are the sides of the flipped box.
    side_crossing_is_an_end(a.flipped(), b.flipped(), point.flipped(), box.flipped())
  }
}

proof fn side_crossing_is_an_end(a: Point, b: Point, point: Point, box: Bounds) {
  claim if crosses_side_at(a, b, point, box) {
    box.has(point)
      and (point == a
        or point == b
        or comes_in_side_at(a, b, point, box)
        or comes_in_side_at(b, a, point, box))
  }
}
