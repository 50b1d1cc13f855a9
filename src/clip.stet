// Cuts lines and rings to a tile's area, which is its square with its margin. A margin stops at the
// world's edge, so an area needn't be square. A box is either of the two.
//
// Each cut is worked out exactly, from the two ends of the uncut segment, and is rounded once. It
// never depends on an earlier cut, which is why the tiles on both sides of an edge agree.
part seams, fills, flattening

import ./geometry { Bounds, Coordinate, Point }

// A y that needn't be a whole number.
data Fraction { numerator: i128, denominator: Int }

// Where the segment from a to b meets the vertical line at x. Swapping a and b changes nothing.
fn y_at(a: Point, b: Point, x: Coordinate) -> Fraction {
  require a.x != b.x, min(a.x, b.x) <= x <= max(a.x, b.x)

  Fraction {
    numerator: i128(a.y) * (b.x - x).abs() + i128(b.y) * (a.x - x).abs(),
    denominator: (b.x - a.x).abs(),
  }
}

fn Fraction.is_between(self, low: Coordinate, high: Coordinate) -> Bool {
  i128(low) * @denominator <= @numerator <= i128(high) * @denominator
}

// A half is rounded up.
fn Fraction.rounded(self) -> Coordinate {
  Int((2 * @numerator + @denominator) / (2 * @denominator))
}

// ## Lines

// Where the way from a to b comes in through the box's left or right side, if it does.
fn side_entry(a: Point, b: Point, box: Bounds) -> Point? {
  claim (result is not none) == comes_in_side(a, b, box)
  claim if result is some(point) { box.has(point) and comes_in_side_at(a, b, point, box) }
  claim every point: Point {
    if comes_in_side_at(a, b, point, box) { result == point }
  }

  x = if a.x < box.left <= b.x {
    box.left
  } else if a.x > box.right >= b.x {
    box.right
  } else {
    return none
  }

  // Test before rounding, or a line that just misses a corner would seem to come in there.
  y = y_at(a, b, x)
  if y.is_between(box.top, box.bottom) { Point { x, y: y.rounded() } } else { none }
}

// The first point on the way from a to b that is in the box.
fn entry(a: Point, b: Point, box: Bounds) -> Point? {
  claim if result is some(point) { box.has(point) }
  claim (result is not none) == meets(a, b, box)
  claim if box.has(a) { result == a }
  claim if result is some(point) { point == a or crosses_edge_at(a, b, point, box) }
  claim every point: Point {
    if comes_in_at(a, b, point, box) { result == point }
  }

  proof ways_to_meet(a, b, box)
  if box.has(a) { return a }
  side_entry(a, b, box)
    else side_entry(a.flipped(), b.flipped(), box.flipped()).map(point => point.flipped())
}

// The ends of the segment's part of the box.
fn segment(a: Point, b: Point, box: Bounds) -> (Point, Point)? {
  claim never panics
  claim (result is not none) == meets(a, b, box)
  claim if result is some((start, end)) { box.has(start) and box.has(end) }
  claim if box.has(a) { result is some((start, _)) and start == a }
  claim if box.has(b) { result is some((_, end)) and end == b }
  claim every point: Point {
    if crosses_edge_at(a, b, point, box) {
      result is some((start, end)) and (point == start or point == end)
    }
  }

  claim if result is some((start, end)) {
    (start == a or crosses_edge_at(a, b, start, box))
      and (end == b or crosses_edge_at(a, b, end, box))
  }

  proof every_crossing_is_an_end(a, b, box)
  match (entry(a, b, box), entry(b, a, box)) {
    (some(start), some(end)) => (start, end)
    (none, none) => none
    else => panic("a segment meets a box from both ends or from neither")
  }
}

// Returns a path for each visit that the line makes to the area, with a point wherever it crosses
// the square's edge. If the line only touches the area, the path is one point, twice.
pub fn line(points: [Point], square: Bounds, area: Bounds) -> List<List<Point>> {
  proved require area.holds(square)
  claim never panics
  claim every path in result {
    path.size >= 2 and every point in path { area.has(point) }
  }

  // It has just its own points that are in the area, and its crossings of both boxes' edges.
  claim every point: Point {
    has_point(result, point) == belongs_in_line(point, points, square, area)
  }

  has_margin = area != square
  var paths = List<List<Point>>()
  for i in 1..points.size {
    invariant every path in paths {
      path.size >= 2 and every point in path { belongs_in_line(point, points, square, area) }
    }

    invariant every k in 0..i {
      if i > 1 and area.has(points[k]) { has_point(paths, points[k]) }
    }

    invariant every k in 1..i {
      every point: Point {
        if crosses_edge_at(points[k - 1], points[k], point, square)
            or crosses_edge_at(points[k - 1], points[k], point, area) {
          has_point(paths, point)
        }
      }
    }

    (a, b) = (points[i - 1], points[i])
    proof crossing_meets_area(a, b, square, area)
    (start, end) = segment(a, b, area) else continue
    if i > 1 and area.has(a) { paths[paths.size - 1].push(end) } else { paths.push([start, end]) }

    // The rounded cuts tilt the segment a little, and differently in each tile. So it's pinned
    // where it crosses the square's own edge, or it wouldn't meet its neighbor there.
    if has_margin and segment(a, b, square) is some((first, last)) {
      pin(edit paths, first)
      pin(edit paths, last)
    }
  }

  paths
}

// Makes the last segment of the last path go through the point.
fn pin(edit paths: List<List<Point>>, point: Point) {
  proved require paths.size > 0 and every path in paths { path.size >= 2 }
  claim paths.size == old paths.size and every path in paths { path.size >= 2 }
  claim every other: Point {
    has_point(paths, other) == (other == point or has_point(old paths, other))
  }

  edit path = paths[paths.size - 1]
  last = path.size - 1
  if point != path[last - 1] and point != path[last] { path.insert(last, point) }
}

// ## Polygons

// Returns the rings that enclose the polygon's part of the area, or no rings if it has no part.
// Where the area cuts a ring in two, the halves stay joined along the area's edge.
pub fn polygon(rings: [List<Point>], area: Bounds) -> List<List<Point>> {
  claim every part in result { is_ring_in(part, area) }

  claim every spot: Point {
    if is_interior(spot, area) and is_clear_cut(rings, spot) {
      fills(result, spot) == fills(rings, spot)
    }
  }

  var kept = List<List<Point>>()
  for i, points in rings {
    invariant every spot: Point {
      if is_interior(spot, area) and is_clear_cut(rings, spot) {
        depth_at(spot, kept) == depth_at(spot, rings[..i])
      }
    }

    is_hole = i > 0
    match take ring(points, area) {
      some(part) => {
        if is_hole and is_whole_area(part, area) {
          proof whole_area_encloses(part, area)
          return []
        }

        kept.push(part)
      }
      none => if not is_hole { return [] }
    }
  }

  kept
}

spec fn is_ring_in(points: [Point], area: Bounds) -> Bool {
  points.size >= 4 and points.first() == points.last() and points.all(point => area.has(point))
}

// Moves each point of the ring to the nearest point of the area. That flattens what's outside
// onto the edges, and doesn't change which points inside the area the ring encloses.
fn ring(points: [Point], area: Bounds) -> List<Point>? {
  claim if result is some(part) { is_ring_in(part, area) }
  claim every spot: Point {
    if is_interior(spot, area) and keeps_clear(points, spot) {
      turns_around(spot, result else []) == turns_around(spot, points)
    }
  }

  var outline = List<Point>()
  for i in 1..points.size {
    invariant follows(outline, points.first_items(i), area)

    add_segment(edit outline, points[i - 1], points[i], area)
  }

  close(outline, area)
}

fn add_segment(edit outline: List<Point>, a: Point, b: Point, area: Bounds) {
  claim every point in outline { area.has(point) or (old outline).has(point) }
  claim is_extended(outline, old outline, a, b, area)

  found = bends(a, b, area)
  spec before = outline
  for i, bend in found {
    invariant every point in outline { area.has(point) or before.has(point) }
    invariant walks_on(outline, before, found[..i], area)

    add_corner(edit outline, bend, area)
  }

  add_corner(edit outline, area.nearest_to(b), area)
  prove every spot: Point {
    if is_interior(spot, area) and not is_near(spot, a, b) {
      passes_along(spot, area.nearest_to(a), found + [area.nearest_to(b)]) == passes(spot, a, b)
    }
  } by {
    flattening_keeps_passes(spot, a, b, found, area)
  }
}

// A flattened segment bends wherever it crosses the line through one of the area's sides.
fn bends(a: Point, b: Point, area: Bounds) -> List<Point> {
  claim every point in result { area.has(point) }
  claim are_bends(result, a, b, area)

  var found = List<Point>()
  for x in [area.left, area.right] {
    if crossing(a, b, x) is some(point) { found.push(area.nearest_to(point)) }
  }

  for y in [area.top, area.bottom] {
    if crossing(a.flipped(), b.flipped(), y) is some(point) {
      found.push(area.nearest_to(point.flipped()))
    }
  }

  found.sort_by(point => (point.x - a.x).abs() + (point.y - a.y).abs())
  found
}

fn crossing(a: Point, b: Point, x: Coordinate) -> Point? {
  claim never panics
  claim if result is some(point) {
    is_near(point, a, b) and is_near(point.flipped(), a.flipped(), b.flipped())
  }

  if min(a.x, b.x) < x < max(a.x, b.x) { Point { x, y: y_at(a, b, x).rounded() } } else { none }
}

// A run along one side needs only its ends, however often it goes back and forth.
fn are_on_one_side(a: Point, b: Point, c: Point, area: Bounds) -> Bool {
  (a.x == b.x == c.x and (a.x == area.left or a.x == area.right))
    or (a.y == b.y == c.y and (a.y == area.top or a.y == area.bottom))
}

fn add_corner(edit outline: List<Point>, point: Point, area: Bounds) {
  claim outline.last() == point
  claim every corner in outline { corner == point or (old outline).has(corner) }
  claim every spot: Point {
    every start: Point {
      if is_interior(spot, area) {
        passes_along(spot, start, outline)
          == passes_along(spot, start, old outline)
            + passes(spot, (old outline).last() else start, point)
      }
    }
  } by {
    if old outline is [.., a, b] { shortcut_along_side(spot, a, b, point, area) }
  }

  if outline is [.., a, b] and are_on_one_side(a, b, point, area) { _ = outline.pop() }
  if outline.last() != point { outline.push(point) }
}

// Tidies the place where the outline's ends meet, and repeats its first point at the end.
fn close(outline: [Point], area: Bounds) -> List<Point>? {
  claim if result is some(part) and outline.all(point => area.has(point)) { is_ring_in(part, area) }

  claim enclose_alike(result else [], outline, area)

  var rest = outline
  while rest.size >= 3 {
    // Each corner that's dropped encloses nothing.
    invariant enclose_alike(rest, outline, area)

    (first, last) = (rest[0], rest[rest.size - 1])
    if last == first or are_on_one_side(rest[rest.size - 2], last, first, area) {
      proof last_is_spare(rest, area)
      rest = rest[..rest.size - 1]
    } else if are_on_one_side(last, first, rest[1], area) {
      proof first_is_spare(rest, area)
      rest = rest[1..]
    } else {
      proof last_is_spare(rest + [first], area)
      return rest + [first]
    }
  }

  proof two_points_enclose_nothing(rest)
  none
}

// The ring follows the area's sides to the opposite corner, and comes back the other way.
fn is_whole_area(points: [Point], area: Bounds) -> Bool {
  points.size == 5
    and points[0].x != points[2].x
    and points[0].y != points[2].y
    and points[1].x != points[3].x
    and points[1].y != points[3].y
    and every i in 1..5 { are_on_one_side(points[i - 1], points[i], points[i], area) }
}
