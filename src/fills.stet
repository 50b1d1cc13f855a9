// The terms for saying which spots a polygon fills, and lemmas about them.
part of clip

// Whether a viewer fills the spot, by the even-odd rule.
pub spec fn fills(rings: [List<Point>], spot: Point) -> Bool { depth_at(spot, rings) % 2 == 1 }

// No ring is near the spot. At most one hole encloses it, and then the outline does too.
pub spec fn is_clear_cut(rings: [List<Point>], spot: Point) -> Bool {
  rings.all(points => keeps_clear(points, spot))
    and depth_at(spot, rings) <= if encloses(rings.first() else [], spot) { 2 } else { 0 }
}

spec fn depth_at(spot: Point, rings: [List<Point>]) -> Int {
  rings.count(points => encloses(points, spot))
}

pub spec fn encloses(points: [Point], spot: Point) -> Bool { turns_around(spot, points) % 2 != 0 }

// How many times the ring goes around the spot.
spec fn turns_around(spot: Point, points: [Point]) -> Int {
  last = points.last() else return 0
  passes_along(spot, last, points)
}

// A segment counts as 1 if it passes east of the spot going south, and as -1 going north.
spec fn passes(spot: Point, a: Point, b: Point) -> Int {
  side = side_of(a, b, spot.x, spot.y)
  if a.y <= spot.y < b.y and side > 0 { return 1 }
  if b.y <= spot.y < a.y and side < 0 { -1 } else { 0 }
}

// The total for a walk from `start` through the points.
spec fn passes_along(spot: Point, start: Point, points: [Point]) -> Int {
  last = points.last() else return 0
  earlier = points[..points.size - 1]
  passes_along(spot, start, earlier) + passes(spot, earlier.last() else start, last)
}

pub spec fn is_interior(spot: Point, area: Bounds) -> Bool {
  area.left < spot.x < area.right and area.top < spot.y < area.bottom
}

spec fn is_between(point: Point, a: Point, b: Point) -> Bool {
  min(a.x, b.x) <= point.x <= max(a.x, b.x) and min(a.y, b.y) <= point.y <= max(a.y, b.y)
}

// The segment comes within half a unit of the point, going straight across or straight down.
spec fn is_near(point: Point, a: Point, b: Point) -> Bool {
  opaque

  claim if result { is_between(point, a, b) }

  is_between(point, a, b)
    and 2 * side_of(a, b, point.x, point.y).abs() <= max((b.x - a.x).abs(), (b.y - a.y).abs())
}

// The ring is closed, and is too far from the spot for a rounded cut to matter there.
spec fn keeps_clear(points: [Point], spot: Point) -> Bool {
  points.first() == points.last()
    and every i in 1..points.size { not is_near(spot, points[i - 1], points[i]) }
}

// ## Tidying

spec fn southness(spot: Point, point: Point) -> Int {
  if point.y > spot.y { 1 } else { 0 }
}

proof fn passes_beside(spot: Point, a: Point, b: Point) {
  claim if a.x < spot.x and b.x < spot.x { passes(spot, a, b) == 0 }
  claim if a.x > spot.x and b.x > spot.x {
    passes(spot, a, b) == southness(spot, b) - southness(spot, a)
  }
}

proof fn shortcut_along_side(spot: Point, a: Point, b: Point, c: Point, area: Bounds) {
  claim if is_interior(spot, area) and (b == c or are_on_one_side(a, b, c, area)) {
    passes(spot, a, b) + passes(spot, b, c) == passes(spot, a, c)
  }

  passes_beside(spot, a, b)
  passes_beside(spot, a, c)
}

proof fn first_step(spot: Point, start: Point, points: [Point]) {
  require not points.is_empty()
  claim passes_along(spot, start, points)
    == passes(spot, start, points[0]) + passes_along(spot, points[0], points[1..])

  if points.size > 1 { first_step(spot, start, points[..points.size - 1]) }
}

// The two rings go around each spot inside the area equally often.
spec fn enclose_alike(a: [Point], b: [Point], area: Bounds) -> Bool {
  every spot: Point {
    if is_interior(spot, area) { turns_around(spot, a) == turns_around(spot, b) }
  }
}

proof fn last_is_spare(points: [Point], area: Bounds) {
  require points.size >= 3
  require points[points.size - 1] == points[0]
    or are_on_one_side(points[points.size - 2], points[points.size - 1], points[0], area)
  claim enclose_alike(points[..points.size - 1], points, area)

  (rest, last) = (points[..points.size - 1], points[points.size - 1])
  prove every spot: Point {
    if is_interior(spot, area) { turns_around(spot, rest) == turns_around(spot, points) }
  } by {
    first_step(spot, last, rest)
    shortcut_along_side(spot, rest[rest.size - 1], last, rest[0], area)
  }
}

proof fn first_is_spare(points: [Point], area: Bounds) {
  require points.size >= 3, are_on_one_side(points[points.size - 1], points[0], points[1], area)
  claim enclose_alike(points[1..], points, area)

  (rest, last) = (points[1..], points[points.size - 1])
  prove every spot: Point {
    if is_interior(spot, area) { turns_around(spot, rest) == turns_around(spot, points) }
  } by {
    first_step(spot, points[0], rest)
    shortcut_along_side(spot, last, points[0], points[1], area)
  }
}

proof fn two_points_enclose_nothing(points: [Point]) {
  require points.size < 3
  claim every spot: Point { turns_around(spot, points) == 0 }
}

// ## Rings that enclose all or nothing

proof fn whole_area_encloses(points: [Point], area: Bounds) {
  require is_ring_in(points, area), points.size == 5, is_whole_area(points, area)
  claim every spot: Point {
    if is_interior(spot, area) { encloses(points, spot) }
  } by {
    passes_beside(spot, points[0], points[1])
    passes_beside(spot, points[1], points[2])
    passes_beside(spot, points[2], points[3])
    passes_beside(spot, points[3], points[4])
  }
}

pub proof fn ring_stays_in_bounds(spot: Point, points: [Point], bounds: Bounds) {
  require points.all(point => bounds.has(point)), not bounds.has(spot)
  claim not encloses(points, spot)

  if points.last() is some(last) { distant_walk_passes(spot, last, points, bounds) }
}

proof fn distant_walk_passes(spot: Point, start: Point, points: [Point], bounds: Bounds) {
  require bounds.has(start), points.all(point => bounds.has(point)), not bounds.has(spot)
  claim passes_along(spot, start, points)
    == if spot.x < bounds.left {
      southness(spot, points.last() else start) - southness(spot, start)
    } else {
      0
    }

  if points.last() is some(last) {
    earlier = points[..points.size - 1]
    distant_walk_passes(spot, start, earlier, bounds)
  }
}
