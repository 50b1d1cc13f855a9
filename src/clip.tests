import random
import ./drawing { distance_to_path, is_filled, outline_of, path, square_at, winding }

fn middle() -> Bounds { square_at(10, 10, 10) }

fn cut_line(points: [Point], square: Bounds, margin: Int = 0) -> List<List<Point>> {
  line(points, square, square.grown_by(margin))
}

test "a line has a path for each visit to the square" {
  zigzag = path([(0, 12), (15, 12), (15, 30), (18, 30), (18, 15), (12, 15)])
  expect cut_line(zigzag, middle())
    == [path([(10, 12), (15, 12), (15, 20)]), path([(18, 20), (18, 15), (12, 15)])]
}

test "a cut is rounded to the nearest point, with a half rounded up in either direction" {
  expect cut_line(path([(0, 12), (20, 13)]), middle()) == [path([(10, 13), (20, 13)])]
  expect cut_line(path([(20, 13), (0, 12)]), middle()) == [path([(20, 13), (10, 13)])]
  expect cut_line(path([(0, 12), (30, 13)]), middle()) == [path([(10, 12), (20, 13)])]
}

test "a line that only touches a corner is kept, and one that just misses it is not" {
  expect cut_line(path([(0, 20), (20, 0)]), middle()) == [path([(10, 10), (10, 10)])]
  expect cut_line(path([(0, 19), (20, 0)]), middle()) == []
}

test "a line across the whole world is cut exactly" {
  far = geometry.world_size
  expect cut_line(path([(0, far), (far, 1)]), square_at(far / 2, far / 2 - 4, 8))
    == [path([(far / 2, far / 2 + 1), (far / 2 + 5, far / 2 - 4)])]
}

// The model walks along a segment in 60 equal steps. No segment here is over 6 wide or high, so
// every place where it meets a whole x or y is one of the steps.
fn walked(a: Point, b: Point, square: Bounds) -> List<List<Point>> {
  var inside = List<Point>()
  for step in 0..=60 {
    (x, y) = (60 * a.x + step * (b.x - a.x), 60 * a.y + step * (b.y - a.y))
    if 60 * square.left <= x <= 60 * square.right and 60 * square.top <= y <= 60 * square.bottom {
      inside.push(Point { x: (x + 30) / 60, y: (y + 30) / 60 })
    }
  }

  if inside.is_empty() { [] } else { [[inside[0], inside[inside.size - 1]]] }
}

test "every small segment is cut where a walk along it enters and leaves" {
  points = List.filled_by(49, i => Point { x: i % 7, y: i / 7 })
  for square in [square_at(2, 2, 2), square_at(1, 2, 3), square_at(0, 0, 1)] {
    for a in points {
      for b in points { expect cut_line([a, b], square) == walked(a, b, square) }
    }
  }
}

test "with a margin, every small segment also has the points where the walk meets the square" {
  points = List.filled_by(49, i => Point { x: i % 7, y: i / 7 })
  for (square, area) in [
    (square_at(2, 2, 2), square_at(1, 1, 4)),
    (square_at(0, 0, 2), square_at(0, 0, 3)),
  ] {
    for a in points {
      for b in points {
        expected = walked(a, b, area).map(ends => {
          var visit = ends[..1] + walked(a, b, square).flatten() + ends[1..]
          visit.dedup()
          if visit.size == 1 { ends } else { visit }
        })

        expect cut_line([a, b], square, margin: 1) == expected
      }
    }
  }
}

test "a line that turns back in the margin stays one path" {
  zigzag = path([(0, 12), (15, 12), (15, 22), (18, 22), (18, 20), (18, 15), (30, 15)])
  expect cut_line(zigzag, middle(), margin: 3) == [
    path([
      (7, 12),
      (10, 12),
      (15, 12),
      (15, 20),
      (15, 22),
      (18, 22),
      (18, 20),
      (18, 15),
      (20, 15),
      (23, 15),
    ]),
  ]
}

type Small = Int where 0 <= it <= 40

// The corners are left out, since a line can be rounded to one from another edge.
fn points_on_edge(paths: [List<Point>], x: Int) -> Set<Point> {
  Set.of(paths.flatten().filter(point => point.x == x and 10 < point.y < 20))
}

test "neighbors have the same points on their shared edge" (pairs: List<(Small, Small)>) {
  points = pairs.map(((x, y)) => Point { x, y })
  (west, east) = (cut_line(points, middle()), cut_line(points, square_at(20, 10, 10)))
  expect points_on_edge(west, 20) == points_on_edge(east, 20)

  // The same goes for north and south, since swapping x and y only swaps them in the result.
  flipped = cut_line(points.map(point => point.flipped()), middle())
  expect flipped == west.map(visit => visit.map(point => point.flipped()))
}

// ## Polygons

test "a polygon that covers a corner gains that corner" {
  expect polygon([outline_of(square_at(15, 15, 30))], middle())
    == [path([(20, 15), (20, 20), (15, 20), (15, 15), (20, 15)])]
}

test "a polygon that wraps around the square without covering it leaves nothing" {
  horseshoe = path([(0, 0), (30, 0), (30, 30), (25, 30), (25, 5), (5, 5), (5, 30), (0, 30), (0, 0)])
  expect polygon([horseshoe], middle()) == []
}

test "a square is full inside a polygon, and empty inside its hole" {
  land = outline_of(square_at(0, 0, 100))
  [full] = polygon([land, outline_of(square_at(50, 50, 5))], middle()) else panic("not one ring")
  expect full.size == 5 and Set.of(full) == Set.of(outline_of(middle()))
  expect polygon([land, outline_of(square_at(5, 5, 20))], middle()) == []
  expect polygon([land, outline_of(square_at(12, 12, 2))], middle()).size == 2
}

test "a hole that crosses the square leaves the rest of it filled" {
  land = outline_of(square_at(0, 0, 100))
  parts = polygon([land, outline_of(Bounds { left: 5, top: 5, right: 15, bottom: 25 })], middle())
  expect not is_filled(Point { x: 12, y: 15 }, parts) and is_filled(Point { x: 18, y: 15 }, parts)
  expect polygon([land, outline_of(middle())], middle()) == []
}

// Half of the coordinates are multiples of 10, so that many points land on sides and corners.
fn random_ring(edit rng: random.Rng) -> List<Point> {
  numbers = List.filled_by(6 + 2 * rng.below(8), _ => {
    if rng.below(2) == 0 { 10 * rng.below(4) } else { rng.below(31) }
  })

  corners = numbers.chunks(2).map(pair => Point { x: pair[0], y: pair[1] })
  corners + [corners[0]]
}

test "a cut ring encloses the same spots of the square as the whole ring" (seed: u64) {
  var rng = random.new(seed)
  whole = random_ring(edit rng)
  parts = polygon([whole], middle())
  expect parts.all(part => part.first() == part.last() and part.all(point => middle().has(point)))
  for x in 11..20 {
    for y in 11..20 {
      spot = Point { x, y }

      // Rounding moves a cut by up to a half.
      if distance_to_path(spot, whole) > 0.51 {
        expect winding(spot, parts) == winding(spot, [whole])
      }
    }
  }
}

test "a cut polygon fills the spots that are in its outline and in none of its holes" (seed: u64) {
  var rng = random.new(seed)
  outline = if rng.below(2) == 0 { outline_of(square_at(0, 0, 40)) } else { random_ring(edit rng) }
  holes = List.filled_by(1 + rng.below(3), _ => {
    if rng.below(3) > 0 { return random_ring(edit rng) }
    outline_of(square_at(5 * rng.below(4), 5 * rng.below(4), 5 + 5 * rng.below(4)))
  })

  rings = [outline] + holes
  parts = polygon(rings, middle())
  for x in 11..20 {
    for y in 11..20 {
      spot = Point { x, y }
      if rings.any(each => distance_to_path(spot, each) <= 0.51) { continue }

      // What's shown of holes that overlap, or that stray outside the outline, is unspecified.
      match (is_filled(spot, [outline]), holes.count(hole => is_filled(spot, [hole]))) {
        (true, 0) => expect is_filled(spot, parts)
        (true, 1) | (false, 0) => expect not is_filled(spot, parts)
        else => {}
      }
    }
  }
}

test "a ring is cut at the same points as a line that follows it" (seed: u64) {
  var rng = random.new(seed)
  whole = random_ring(edit rng)
  corners = polygon([whole], middle()).flatten()
  for i in 1..whole.size {
    [[start, end]] = cut_line(whole[i - 1..i + 1], middle()) else continue

    // What only runs along a side encloses nothing, and nor does a ring that's only this segment.
    if start == end or are_on_one_side(start, end, end, middle()) or corners.is_empty() { continue }
    expect corners.has(start) and corners.has(end)
  }
}
