import random
import ./drawing { distance_to_path, path }

test "a bend is kept once it's half a pixel deep" {
  bent = RankedPath(path([(0, 0), (400, 4), (800, 0)]))
  expect bent.at_zoom(20) == path([(0, 0), (400, 4), (800, 0)])
  expect bent.at_zoom(19) == path([(0, 0), (400, 0)])
}

test "a path is kept once it's a pixel wide or high" {
  short = RankedPath(path([(0, 0), (0, 16)]))
  expect short.at_zoom(19) == path([(0, 0), (0, 8)])
  expect short.at_zoom(18) == []

  round_trip = path([(4, 0), (0, 0), (8, 0), (4, 0)])
  expect RankedPath(round_trip).at_zoom(20) == round_trip
}

test "a line that doubles back keeps its turning point" {
  points = path([(0, 0), (900, 0), (100, 0)])
  expect RankedPath(points).at_zoom(20) == points
}

test "a straight line keeps only its ends" {
  straight = List.filled_by(1000, i => Point { x: 3 * i, y: 7 * i })
  expect RankedPath(straight).at_zoom(20) == [straight[0], straight[999]]
}

// The same path, with more points exactly on each of its segments.
fn subdivided(corners: [Point], parts: Int) -> List<Point> {
  var points: List<Point> = [corners[0]]
  for i in 1..corners.size {
    (a, b) = (corners[i - 1], corners[i])
    steps = (b.x - a.x).abs().gcd((b.y - a.y).abs()).gcd(parts)
    for k in 1..=steps {
      points.push(Point { x: a.x + (b.x - a.x) * k / steps, y: a.y + (b.y - a.y) * k / steps })
    }
  }

  points
}

test "a track that mows a field keeps only the ends of its 200 rows" {
  corners = List.filled_by(400, i => Point { x: (i + 1) / 2 % 2 * 4000, y: i / 2 * 20 })
  expect RankedPath(subdivided(corners, 50)).at_zoom(20).size == corners.size
}

test "three sides of a huge, tilted rectangle keep only their corners" {
  (dx, dy, x, y) = (4_122_908, 7_455_678, 1 << 30, 1 << 30)
  corners = path([
    (x, y),
    (x - 3 * dy, y + 3 * dx),
    (x - 3 * dy + 100 * dx, y + 3 * dx + 100 * dy),
    (x + 100 * dx, y + 100 * dy),
  ])
  expect RankedPath(subdivided(corners, 100)).at_zoom(20) == corners
}

// A zigzag, a spiral or a scribble. The first two are too uneven to split at their farthest points.
fn winding_corners(edit rng: random.Rng) -> List<Point> {
  (kind, count, spread) = (rng.below(4), 2 + rng.below(250), 1 + rng.below(3))
  List.filled_by(count, i => {
    inset = i + rng.below(spread)
    (x, y) = match kind {
      0 => (i * 2, i % 2 * (512 - inset))
      1 => (
        if i % 4 < 2 { inset } else { 512 - inset },
        if (i + 1) % 4 < 2 { inset } else { 512 - inset },
      )
      2 => (255 * rng.below(3), 255 * rng.below(3))  // Many of this one's stretches are parallel.
      else => (rng.below(512), rng.below(512))
    }

    Point { x: 12 * x, y: 12 * y }
  })
}

// The same path, turned by any angle and enlarged to as much as half of the world.
fn enlarged(edit rng: random.Rng, points: [Point]) -> List<Point> {
  (a, b) = (rng.below(1 << 18) - (1 << 17), rng.below(1 << 18) - (1 << 17))
  points.map(point => Point {
    x: (1 << 31) + a * point.x - b * point.y,
    y: (1 << 31) + b * point.x + a * point.y,
  })
}

test "no point in the middle of a straight stretch is kept, at any zoom" (seed: u64) {
  var rng = random.new(seed)
  small = winding_corners(edit rng)
  for corners in [small, enlarged(edit rng, small)] {
    ranked = RankedPath(subdivided(corners, 12))
    expect ranked.vertices.all(vertex => vertex.rank == never_seen or corners.has(vertex.point))
  }
}

// Half a pixel is 4 units. Rounding moves the point and the path by up to 0.71 each.
fn expect_close_at_every_zoom(points: [Point], uneven_depth: Size = max_uneven_depth) {
  ranked = RankedPath(points, uneven_depth)
  for zoom in 0..=max_zoom {
    shown = ranked.at_zoom(zoom)
    snapped = points.map(point => grid.snap(point, zoom))
    if shown.is_empty() {
      expect snapped.all(a => (a.x - snapped[0].x).abs() <= 8 and (a.y - snapped[0].y).abs() <= 8)
    } else {
      expect shown.first() == snapped.first() and shown.last() == snapped.last()
      expect snapped.all(point => distance_to_path(point, shown) <= 5.42)
    }
  }
}

test "a simplified path stays within half a pixel of every point" (seed: u64) {
  var rng = random.new(seed), at = Point { x: 1 << 31, y: 1 << 31 }, points = List<Point>()
  for _ in 0..2 + rng.below(30) {
    step = 1 << rng.below(26)
    at = Point { x: at.x + rng.below(2 * step) - step, y: at.y + rng.below(2 * step) - step }
    points.push(at)
  }

  expect_close_at_every_zoom(points)

  // With a small limit, even a short path is split in all three ways.
  expect_close_at_every_zoom(points, uneven_depth: rng.below(4))
}

fn zigzag(size: Int) -> List<Point> {
  List.filled_by(size, i => Point { x: 100 * i, y: i % 2 * 100 * (size - i) })
}

test "so does one that is too uneven to split at its farthest points" {
  expect_close_at_every_zoom(zigzag(300))
}

test "a long path keeps its points in order" {
  expect RankedPath(zigzag(1000)).at_zoom(20) == zigzag(1000)
}

test "a long zigzag doesn't take quadratic time" {
  expect RankedPath(zigzag(100_000)).at_zoom(20).size > 99_000
}
