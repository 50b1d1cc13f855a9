// Removes detail that is too small to see, by the Douglas-Peucker method.
//
// A path is ranked once, as a whole, which gives each point the first zoom that needs it. No tile
// simplifies anything by itself, so all the tiles of a zoom cut the same path.
import ./geometry { Bounds, Point }
import ./grid { max_zoom, Zoom }

// The first zoom at which something can be seen.
pub type Rank = Int where 0 <= it <= never_seen
const never_seen = max_zoom + 1

// On a spiral or a zigzag, each split takes off only one point, which would take quadratic time.
// So spans that are deeper than this are split at a bend near their middle. Those that are twice as
// deep are split at the very middle, which may keep a needless point, but limits the time.
const max_uneven_depth = 64

pub data Vertex { point: Point, rank: Rank }
pub data RankedPath { vertices: List<Vertex> }

// The points strictly between `first` and `last`, which can't be seen before zoom `rank`.
data Span { first: Int, last: Int, rank: Rank, depth: Int }

pub spec fn RankedPath.points(self) -> [Point] { @vertices.map(vertex => vertex.point) }

// The path is inside the bounds. None of it is seen until they span a pixel, and then its ends are.
pub spec fn RankedPath.fits(self, bounds: Bounds) -> Bool {
  every i, vertex in @vertices {
    bounds.has(vertex.point) and every zoom in 0..=max_zoom {
      if bounds.extent() < grid.pixel_size(zoom) {
        vertex.rank > zoom
      } else {
        vertex.rank <= zoom or 0 < i < @vertices.size - 1
      }
    }
  }
}

pub fn RankedPath.new(points: [Point], uneven_depth: Size = max_uneven_depth) -> RankedPath {
  require points.size >= 2
  claim result.points() == points
  claim result.fits(Bounds.around(points))

  size = Bounds.around(points).extent()
  path_rank = first_zoom_where(pixel => size >= pixel)

  var ranks = List<Rank>.filled(points.size, never_seen)
  (ranks[0], ranks[points.size - 1]) = (path_rank, path_rank)
  var spans: List<Span> = [Span { first: 0, last: points.size - 1, rank: path_rank, depth: 0 }]
  while spans.pop() is some(Span { first, last, rank: outer_rank, depth }) {
    invariant every each in ranks { each >= path_rank }
    invariant ranks[0] == path_rank and ranks[points.size - 1] == path_rank
    invariant every span in spans { span.rank >= path_rank }

    stretch = points[first..last + 1]
    (offset, distance) = farthest_from_chord(stretch)
    rank = max(outer_rank, first_zoom_where(pixel => distance >= F64(pixel / 2)))
    if rank == never_seen { continue }

    split = if depth < uneven_depth {
      first + end_of_straight(stretch, offset)
    } else if depth < 2 * uneven_depth {
      first + end_of_straight(stretch, bend_near_middle(stretch, F64(grid.pixel_size(rank) / 2)))
    } else {
      (first + last) / 2
    }

    ranks[split] = rank
    spans.push(Span { first, last: split, rank, depth: depth + 1 })
    spans.push(Span { first: split, last, rank, depth: depth + 1 })
  }

  RankedPath {
    vertices: List.filled_by(points.size, i => Vertex { point: points[i], rank: ranks[i] }),
  }
}

// The path in this zoom's units. It's empty if the whole path is smaller than a pixel.
pub fn RankedPath.at_zoom(self, zoom: Zoom) -> List<Point> {
  claim result.size != 1
  claim every point: Point {
    result.has(point) == any vertex in @vertices {
      vertex.rank <= zoom and grid.snap(vertex.point, zoom) == point
    }
  }

  claim if @vertices.first() is some(first) and first.rank <= zoom {
    result.first() == grid.snap(first.point, zoom)
  }

  claim if @vertices.last() is some(last) and last.rank <= zoom {
    result.last() == grid.snap(last.point, zoom)
  }

  var points = List<Point>()
  for vertex in @vertices {
    if vertex.rank <= zoom { points.push(grid.snap(vertex.point, zoom)) }
  }

  points.dedup()

  // A path whose ends round to one point is still a path, and a lone point has no segment to draw.
  if points.size == 1 { points.push(points[0]) }
  points
}

// `is_visible` is given the size of a pixel in the world's units.
fn first_zoom_where(is_visible: fn(Int) -> Bool) -> Rank {
  for zoom in 0..=max_zoom {
    if is_visible(grid.pixel_size(zoom)) { return zoom }
  }

  never_seen
}

// Returns the position of the point that is farthest from the segment between the first and the
// last, and its distance.
fn farthest_from_chord(points: [Point]) -> (Int, F64) {
  claim 0 < result.0 < points.size - 1 or result.1 == 0.0

  (a, b) = (points[0], points[points.size - 1])
  var farthest = 0, greatest = 0.0
  for i in 1..points.size - 1 {
    squared = squared_distance(points[i], a, b)
    if squared > greatest { (farthest, greatest) = (i, squared) }
  }

  (farthest, greatest.sqrt())
}

// Searches outward from the middle for a point that is at least `depth` farther from the chord than
// some point on each side of it, and returns its position. Of a level stretch, it returns an end.
fn bend_near_middle(points: [Point], depth: F64) -> Int {
  require points.size >= 3
  claim 0 < result < points.size - 1

  last = points.size - 1
  var peak = last / 2, top = height(points, peak), left = peak - 1, right = peak + 1
  loop {
    goes_left = left > 0 and height(points, left) > top - depth
    if not goes_left and (right == last or height(points, right) <= top - depth) { return peak }

    at = if goes_left { left } else { right }
    if height(points, at) >= top { (peak, top) = (at, height(points, at)) }
    if goes_left { left -= 1 } else { right += 1 }
  }
}

// All of a stretch that's parallel to the chord is equally far from it, so rounding can make any of
// its points seem the farthest. This follows the path from `from` for as long as it goes straight.
fn end_of_straight(points: [Point], from: Int) -> Int {
  require 0 < from < points.size - 1
  claim 0 < result < points.size - 1

  var at = from
  while at < points.size - 2 and goes_straight(points[at - 1], points[at], points[at + 1]) {
    at += 1
  }

  at
}

fn goes_straight(a: Point, b: Point, c: Point) -> Bool {
  (x, y) = (i128(b.x - a.x), i128(b.y - a.y))
  x * (c.y - b.y) == y * (c.x - b.x) and x * (c.x - b.x) + y * (c.y - b.y) > 0
}

// How far a point is from the segment between the first and the last.
fn height(points: [Point], at: Int) -> F64 {
  squared_distance(points[at], points[0], points[points.size - 1]).sqrt()
}

// From a point to the segment between a and b.
fn squared_distance(point: Point, a: Point, b: Point) -> F64 {
  (dx, dy) = (F64(b.x - a.x), F64(b.y - a.y))
  (x, y) = (F64(point.x - a.x), F64(point.y - a.y))
  (along, squared_length) = (x * dx + y * dy, dx * dx + dy * dy)
  if along <= 0.0 { return x * x + y * y }
  if along >= squared_length { return (x - dx).powi(2) + (y - dy).powi(2) }
  (x * dy - y * dx).powi(2) / squared_length
}
