import math { tau }
import random
import ./drawing as measure

fn drawn(text: Str, zoom: Int, column: Int, row: Int, margin: Int = 0) -> Text {
  Shape(wkt.parse(text)).line_in(Tile { zoom, column, row, margin }, "a")
}

test "a point is in every tile that it touches, at any zoom" {
  expect drawn("POINT (4096 10)", 20, 0, 0) == "a POINT (4096 10)\n"
  expect drawn("POINT (4096 10)", 20, 1, 0) == "a POINT (0 10)\n"
  expect drawn("POINT (4097 10)", 20, 0, 0) == ""
  expect drawn("POINT (4097 10)", 0, 0, 0) == "a POINT (0 0)\n"
  expect drawn("POINT (4294967296 4294967296)", 20, 1048575, 1048575) == "a POINT (4096 4096)\n"
}

test "a line is simplified, cut, and written in the tile's own units" {
  road = "LINESTRING (4000 100,4100 140,4300 200)"
  expect drawn(road, 20, 0, 0) == "a MULTILINESTRING ((4000 100,4096 138))\n"
  expect drawn(road, 20, 1, 0) == "a MULTILINESTRING ((0 138,4 140,204 200))\n"
  expect drawn(road, 19, 0, 0) == "a MULTILINESTRING ((2000 50,2150 100))\n"
  expect drawn(road, 14, 0, 0) == ""
}

test "what is rounded onto an edge is in the tiles on both sides, from any direction" {
  eastward = "LINESTRING (100 100, 16383 900)"
  expect drawn(eastward, 18, 0, 0) == "a MULTILINESTRING ((25 25,4096 225))\n"
  expect drawn(eastward, 18, 1, 0) == "a MULTILINESTRING ((0 225,0 225))\n"

  northward = "LINESTRING (100 20000, 900 16385)"
  expect drawn(northward, 18, 0, 1) == "a MULTILINESTRING ((25 904,225 0))\n"
  expect drawn(northward, 18, 0, 0) == "a MULTILINESTRING ((225 4096,225 4096))\n"

  for x in 16381..=16386 {
    expect (drawn("POINT ({x} 8)", 18, 0, 0) != "") == (x <= 16385)
    expect (drawn("POINT ({x} 8)", 18, 1, 0) != "") == (x >= 16382)
  }
}

test "a line that is a pixel wide is seen, even if all that's kept of it rounds to one point" {
  expect drawn("LINESTRING (102 8,87 8,120 8,105 8)", 18, 0, 0)
    == "a MULTILINESTRING ((26 2,26 2))\n"
}

test "a hole that is too small to see goes first, and then its polygon" {
  lake = "POLYGON ((0 0,800 0,800 800,0 800,0 0),(100 100,100 112,112 112,112 100,100 100))"
  expect drawn(lake, 20, 0, 0)
    == "a POLYGON ((800 0,800 800,0 800,0 0,800 0),(100 112,112 112,112 100,100 100,100 112))\n"
  expect drawn(lake, 19, 0, 0) == "a POLYGON ((400 0,400 400,0 400,0 0,400 0))\n"
  expect drawn(lake, 13, 0, 0) == ""
}

// Reads a tile's text as a viewer would. The corners are left out, since a line can be rounded to
// one from another edge.
fn places_on_edge(text: Str, axis: Int, edge: Str) -> Set<Text> {
  var places = Set<Text>()
  for pair in text.split_in(ascii_set("(),")) {
    numbers = pair.words().list()
    if numbers.size == 2
        and numbers[axis] == edge
        and numbers[1 - axis].to_int() is some(1..=4095) {
      places.add(numbers[1 - axis])
    }
  }

  places
}

test "at any zoom, neighbors write the same places where a line crosses their edge" (seed: u64) {
  var rng = random.new(seed), pairs = List<Text>()
  zoom = 2 + rng.below(19)
  (column, row) = (rng.below((1 << zoom) - 2), rng.below((1 << zoom) - 2))
  size = 1 << (32 - zoom)

  // The line wanders over four tiles, with some steps that are small enough to be simplified away.
  for _ in 0..2 + rng.below(8) {
    (x, y) = (column * size + rng.below(2 * size), row * size + rng.below(2 * size))
    for _ in 0..2 {
      pairs.push("{x + rng.below(size / 256)} {y + rng.below(size / 256)}")
    }
  }

  // This makes it reach all four. The next test has the lines that only just reach an edge.
  pairs += ["{column * size} {row * size}", "{(column + 2) * size} {(row + 2) * size}"]
  road = "LINESTRING ({pairs.join(",")})"
  for (margin, other) in [(0, 0), (rng.below(513), 0), (rng.below(513), rng.below(513))] {
    here = drawn(road, zoom, column, row, margin)
    expect places_on_edge(here, 0, "4096")
      == places_on_edge(drawn(road, zoom, column + 1, row, other), 0, "0")
    expect places_on_edge(here, 1, "4096")
      == places_on_edge(drawn(road, zoom, column, row + 1, other), 1, "0")
  }
}

// The points that a tile's text has on its four edges, corners included, from the world's corner.
fn points_on_edges(text: Str, column: Int, row: Int) -> Set<Point> {
  var points = Set<Point>()
  for pair in text.split_in(ascii_set("(),")) {
    [x, y] = pair.words().filter_map(word => word.to_int()) else continue
    if x % 4096 == 0 or y % 4096 == 0 {
      points.add(Point { x: 4096 * column + x, y: 4096 * row + y })
    }
  }

  points
}

// Where a line meets the edge that runs south from (x, top). It doesn't know which tile is asking.
fn meetings(line: [Point], x: Int, top: Int) -> List<Point> {
  var found = line.filter(point => point.x == x and top <= point.y <= top + 4096)
  for i in 1..line.size {
    (a, b) = if line[i - 1].x < line[i].x { (line[i - 1], line[i]) } else { (line[i], line[i - 1]) }
    if not a.x < x < b.x { continue }
    down = F64(a.y - top) + F64((b.y - a.y) * (x - a.x)) / F64(b.x - a.x)
    if 0.0 <= down <= 4096.0 {
      found.push(Point { x, y: top + ((down + 0.5).floor().to_int() else panic("not a number")) })
    }
  }

  found
}

test "four tiles each write just the places where a line meets their edges" (seed: u64) {
  var rng = random.new(seed)
  zoom = 1 + rng.below(20)
  unit = 1 << (20 - zoom)
  (east, south) = (1 + rng.below((1 << zoom) - 1), 1 + rng.below((1 << zoom) - 1))

  // The line stays by the corner that the four share, and often ends within a unit of an edge.
  points = List.filled_by(2 + rng.below(4), _ => {
    (across, down) = (unit << (4 * rng.below(2)), unit << (4 * rng.below(2)))
    Point {
      x: east * 4096 * unit + rng.below(2 * across + 1) - across,
      y: south * 4096 * unit + rng.below(2 * down + 1) - down,
    }
  })

  shown = RankedPath(points).at_zoom(zoom)
  flipped = shown.map(point => point.flipped())
  for column in [east - 1, east] {
    for row in [south - 1, south] {
      (left, top) = (4096 * column, 4096 * row)
      var expected = Set<Point>()
      for side in [0, 4096] {
        expected.extend(meetings(shown, left + side, top))
        expected.extend(meetings(flipped, top + side, left).map(point => point.flipped()))
      }

      text = Shape(:line(points)).line_in(Tile { zoom, column, row }, "a")
      expect points_on_edges(text, column, row) == expected
    }
  }
}

// A ring of 8 to 24 points around the center, each from `near` to `far` away from it.
fn star(edit rng: random.Rng, center: Point, near: Int, far: Int) -> List<Point> {
  count = 8 + rng.below(17)
  points = List.filled_by(count, i => {
    (angle, reach) = (tau * F64(i) / F64(count), F64(near + rng.below(far - near)))
    Point {
      x: center.x + ((reach * angle.cos()).to_int() else panic("not a number")),
      y: center.y + ((reach * angle.sin()).to_int() else panic("not a number")),
    }
  })

  points + [points[0]]
}

test "at any zoom, the text of a polygon with a hole fills the right spots" (seed: u64) {
  var rng = random.new(seed)
  zoom = 4 + rng.below(17)
  (column, row) = (6 + rng.below((1 << zoom) - 12), 6 + rng.below((1 << zoom) - 12))
  (unit, size) = (1 << (20 - zoom), 1 << (32 - zoom))

  // The hole is anything from a few pixels wide to wider than the tile.
  center = Point { x: column * size + rng.below(size), y: row * size + rng.below(size) }
  reach = size >> rng.below(8)
  rings: List<List<Point>> = [
    star(edit rng, center, 3 * reach, 5 * reach),
    star(edit rng, center, reach, 2 * reach),
  ]
  text = Shape(:polygon(rings)).line_in(Tile { zoom, column, row }, "a")
  var parts = List<List<Point>>()
  if not text.is_empty() {
    :polygon(written) = wkt.parse(text.trim_prefix("a ").trim()) else panic("not a polygon")
    parts = written
  }

  for _ in 0..100 {
    (x, y) = (1 + rng.below(4095), 1 + rng.below(4095))
    spot = Point { x: column * size + x * unit, y: row * size + y * unit }
    if rings.all(ring => measure.distance_to_path(spot, ring) > F64(6 * unit)) {
      expect measure.is_filled(Point { x, y }, parts) == measure.is_filled(spot, rings)
    }
  }
}

// ## Margins

test "a point is in the margin that it's rounded into, on any side" {
  for (at, shown) in [(8062, ""), (8063, "-64"), (16512, "4160"), (16513, "")] {
    for (given, written) in [
      ("{at} 8200", "{shown} 4"),
      ("8200 {at}", "4 {shown}"),
      ("{at} {at}", "{shown} {shown}"),
    ] {
      expect drawn("POINT ({given})", 19, 1, 1, margin: 64)
        == if shown.is_empty() { "" } else { "a POINT ({written})\n" }
    }
  }
}

test "a line that is only in the margin is cut at its outer edge, unless it's too small to see" {
  expect drawn("LINESTRING (4110 100, 4300 200)", 20, 0, 0, margin: 64)
    == "a MULTILINESTRING ((4110 100,4160 126))\n"
  expect drawn("LINESTRING (4110 500, 4115 500)", 20, 0, 0, margin: 64) == ""
}

test "with margins, a line meets the edge between two tiles at the same point in both" {
  road = "LINESTRING (4000 100, 4300 200)"
  expect drawn(road, 20, 0, 0, margin: 64) == "a MULTILINESTRING ((4000 100,4096 132,4160 153))\n"
  expect drawn(road, 20, 1, 0, margin: 64) == "a MULTILINESTRING ((-64 111,0 132,204 200))\n"
  expect drawn(road, 20, 1, 0, margin: 512) == "a MULTILINESTRING ((-96 100,0 132,204 200))\n"
}

test "a polygon that is only in the margin is cut at its outer edge" {
  pond = "POLYGON ((4120 1000, 4400 1000, 4400 1200, 4120 1200, 4120 1000))"
  expect drawn(pond, 20, 0, 0, margin: 64)
    == "a POLYGON ((4160 1000,4160 1200,4120 1200,4120 1000,4160 1000))\n"
}

test "a hole that covers the square leaves the margin around it filled" {
  frame = "POLYGON ((0 0,9000 0,9000 9000,0 9000,0 0),"
    + "(4086 4086,8202 4086,8202 8202,4086 8202,4086 4086))"
  expect drawn(frame, 20, 1, 1, margin: 10) == ""
  expect drawn(frame, 20, 1, 1, margin: 64)
    == "a POLYGON ((-64 -64,4160 -64,4160 4160,-64 4160,-64 -64),"
      + "(4106 -10,4106 4106,-10 4106,-10 -10,4106 -10))\n"
}

test "a margin stops at the world's edge" {
  (zoom, far) = (each(1, 19, 20), geometry.world_size)
  (land, last) = ("POLYGON ((0 0,{far} 0,{far} {far},0 {far},0 0))", (1 << zoom) - 1)
  expect drawn(land, zoom, 0, 0, margin: 512)
    == "a POLYGON ((4608 0,4608 4608,0 4608,0 0,4608 0))\n"
  expect drawn(land, zoom, last, last, margin: 512)
    == "a POLYGON ((-512 -512,4096 -512,4096 4096,-512 4096,-512 -512))\n"
}
