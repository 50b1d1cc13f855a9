import ./drawing { path, square_at }

fn middle() -> Bounds { square_at(10, 10, 10) }

test "a line has a path for each visit to the square" {
  zigzag = path([(0, 12), (15, 12), (15, 30), (18, 30), (18, 15), (12, 15)])
  expect line(zigzag, middle())
    == [path([(10, 12), (15, 12), (15, 20)]), path([(18, 20), (18, 15), (12, 15)])]
}

test "a cut is rounded to the nearest point, with a half rounded up in either direction" {
  expect line(path([(0, 12), (20, 13)]), middle()) == [path([(10, 13), (20, 13)])]
  expect line(path([(20, 13), (0, 12)]), middle()) == [path([(20, 13), (10, 13)])]
  expect line(path([(0, 12), (30, 13)]), middle()) == [path([(10, 12), (20, 13)])]
}

test "a line that only touches a corner is kept, and one that just misses it is not" {
  expect line(path([(0, 20), (20, 0)]), middle()) == [path([(10, 10), (10, 10)])]
  expect line(path([(0, 19), (20, 0)]), middle()) == []
}

test "a line across the whole world is cut exactly" {
  far = geometry.world_size
  expect line(path([(0, far), (far, 1)]), square_at(far / 2, far / 2 - 4, 8))
    == [path([(far / 2, far / 2 + 1), (far / 2 + 5, far / 2 - 4)])]
}

// The model walks along a segment in 60 equal steps. No segment here is over 6 wide or high, so
// every place where it meets a whole x or y is one of the steps.
fn walked(a: Point, b: Point, square: Bounds) -> List<List<Point>> {
  var inside = List<Point>()
  for step in 0..=60 {
    (x, y) = (60 * a.x + step * (b.x - a.x), 60 * a.y + step * (b.y - a.y))
    if 60 * square.left <= x <= 60 * square.right and 60 * square.top <= y <= 60 * square.bottom {
      inside.push(Point { x: (x + 30) / 60, y: (y + 30) / 60 })
    }
  }

  if inside.is_empty() { [] } else { [[inside[0], inside[inside.size - 1]]] }
}

test "every small segment is cut where a walk along it enters and leaves" {
  points = List.filled_by(49, i => Point { x: i % 7, y: i / 7 })
  for square in [square_at(2, 2, 2), square_at(1, 2, 3), square_at(0, 0, 1)] {
    for a in points {
      for b in points { expect line([a, b], square) == walked(a, b, square) }
    }
  }
}

type Small = Int where 0 <= it <= 40

// The corners are left out, since a line can be rounded to one from another edge.
fn points_on_edge(paths: [List<Point>], x: Int) -> Set<Point> {
  Set.of(paths.flatten().filter(point => point.x == x and 10 < point.y < 20))
}

test "neighbors have the same points on their shared edge" (pairs: List<(Small, Small)>) {
  points = pairs.map(((x, y)) => Point { x, y })
  (west, east) = (line(points, middle()), line(points, square_at(20, 10, 10)))
  expect points_on_edge(west, 20) == points_on_edge(east, 20)

  // The same goes for north and south, since swapping x and y only swaps them in the result.
  flipped = line(points.map(point => point.flipped()), middle())
  expect flipped == west.map(visit => visit.map(point => point.flipped()))
}
