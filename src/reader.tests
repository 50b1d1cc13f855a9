import random
import ./drawing { outline_of }
import ./geometry { Bounds, Point, world_size }

fn pieces_of(map: Atlas, tile: Tile) -> List<Piece> {
  var reader = Reader(Frozen.of(copy map), tile, :every_layer), pieces = List<Piece>()
  while pieces.last()?.is_last != true { pieces.push(reader.next_piece()) }
  pieces
}

fn text_of(pieces: [Piece]) -> Text { pieces.flat_map(piece => piece.bytes).utf8_lossy() }

fn whole_world() -> Tile { Tile { zoom: 0, column: 0, row: 0 } }

test "an empty tile is one empty piece" {
  expect pieces_of(Atlas(), whole_world()) == [Piece { bytes: [], is_last: true }]
}

test "shapes that share a cell are each listed once, however many pieces they fill" {
  var map = Atlas(), expected = ""
  for i in 100..400 {
    _ = map.apply(:put("p{i}", "base", Shape(:point(Point { x: 1, y: 1 }))))
    expected.add("p{i} POINT (0 0)\n")
  }

  pieces = pieces_of(map, whole_world())
  expect text_of(pieces) == expected
  expect pieces.all(piece => piece.bytes.size <= max_piece_size)
}

test "a tile that just fills its pieces, or is a byte over or under, arrives whole" {
  size = each(1, 2) * max_piece_size + each(-1, 0, 1)
  var map = Atlas(), expected = ""
  while expected.size < size {
    line_size = if size - expected.size < 64 { size - expected.size } else { 32 }
    name = expected.size.zero_pad(4).pad_end(line_size - " POINT (0 0)\n".size, 'x')
    _ = map.apply(:put(name, "base", Shape(:point(Point { x: 1, y: 1 }))))
    expected.add("{name} POINT (0 0)\n")
  }

  expect expected.size == size and text_of(pieces_of(map, whole_world())) == expected
}

// The shapes are of all sizes, so that the search stops and resumes in many runs. Some fill several
// pieces, and some use up a piece's work without being seen.
test "a search that is resumed many times lists each shape once, in order" (seed: u64) {
  var rng = random.new(seed), map = Atlas(), shapes = List<(Text, Shape)>()
  for i in 0..100 {
    (size, count) = (1 << (18 + rng.below(14)), if rng.below(8) == 0 { 400 } else { 1 + i % 3 })
    (left, top) = (rng.below(world_size - size), rng.below(world_size - size))
    points =
      List.filled_by(count, _ => Point { x: left + rng.below(size), y: top + rng.below(size) })
    shape = Shape(if count == 1 { :point(points[0]) } else { :line(points) })
    _ = map.apply(:put("s{i}", "base", shape))
    shapes.push(("s{i}", shape))
  }

  tile = match seed % 3 {
    0 => whole_world()
    1 => Tile { zoom: 1, column: 1, row: 0 }
    else => Tile { zoom: 1, column: 1, row: 0, margin: 512 }
  }

  shapes.sort_by(((name, shape)) => atlas.place_of(name, shape))
  expect text_of(pieces_of(map, tile))
    == shapes.map(((name, shape)) => shape.line_in(tile, name)).join("")
}

fn specks(from: Point, to: Point) -> Atlas {
  var map = Atlas()
  for i in 0..3000 {
    _ = map.apply(:put("speck{i}", "base", Shape(:line([from, to]))))
  }

  map
}

test "a long search through specks on the world's center is broken into pieces" {
  map = specks(Point { x: 1 << 31, y: 1 }, Point { x: 1 << 31, y: 2 })
  pieces = pieces_of(map, whole_world())
  expect pieces.size == 3 and text_of(pieces) == ""
}

test "specks that fit inside a pixel aren't looked at" {
  expect pieces_of(specks(Point { x: 1, y: 1 }, Point { x: 2, y: 2 }), whole_world()).size == 1
}

test "points beside the world's center line aren't looked at by distant tiles" {
  var map = Atlas()
  for i in 0..5000 {
    _ = map.apply(:put("p{i}", "base", Shape(:point(Point { x: (1 << 31) + i, y: 1 }))))
  }

  expect pieces_of(map, Tile { zoom: 10, column: 500, row: 0 }).size == 1
}

// A coordinate that's on or close to an edge of the tile, at any scale.
fn near(edit rng: random.Rng, low: Int, high: Int) -> Int {
  reach = 1 << rng.below(32)
  offset = if rng.below(2) == 0 { rng.below(3) - 1 } else { rng.below(2 * reach) - reach }
  (offset + if rng.below(2) == 0 { low } else { high }).clamp(0, world_size)
}

test "after any edits, the index finds what a look at every shape does" (seed: u64) {
  var rng = random.new(seed), map = Atlas(), model = Map<Text, Shape>()
  zoom = rng.below(grid.max_zoom + 1)
  tile = Tile { zoom, column: rng.below(1 << zoom), row: rng.below(1 << zoom) }
  square = tile.square_in_world()
  for _ in 0..30 {
    name = "s{rng.below(20)}"
    points = List.filled_by(3, _ => Point {
      x: near(edit rng, square.left, square.right),
      y: near(edit rng, square.top, square.bottom),
    })

    shape = match rng.below(4) {
      0 => Shape(:point(points[0]))
      1 => Shape(:line(points[..2]))
      2 => Shape(:polygon([points + [points[0]]]))
      else => {
        _ = map.apply(:delete(name))
        _ = model.swap_remove(name)
        continue
      }
    }

    _ = map.apply(:put(name, "base", shape))
    model[name] = shape
  }

  expected = model.map((name, shape) => shape.line_in(tile, name)).join("")
  expect text_of(pieces_of(map, tile)).lines().sorted() == expected.lines().sorted()
}

// A column or a row, which is often beside a seam of a lower zoom or the world's edge.
fn beside_seam(edit rng: random.Rng, zoom: Int) -> Int {
  step = 1 << rng.below(zoom + 1)
  (rng.below(1 << zoom) / step * step - rng.below(2)).floor_mod(1 << zoom)
}

// A coordinate that's in the square, in its margin, or within two units of the margin's outer edge.
fn around(edit rng: random.Rng, column: Int, margin: Int, unit: Int) -> Int {
  beyond = match rng.below(3) {
    0 => -rng.below(2048 * unit)
    1 => rng.below(margin * unit + 1)
    else => (margin - 2) * unit + rng.below(8) * unit / 2 - rng.below(2)
  }

  if rng.below(2) == 0 {
    4096 * unit * column - beyond
  } else {
    4096 * unit * (column + 1) + beyond
  }
}

test "with a margin, the index finds what a look at every shape does, in order" (seed: u64) {
  var rng = random.new(seed), map = Atlas(), shapes = List<(Text, Shape)>()
  (zoom, margin) = (rng.below(21), (1 << rng.below(10)) - rng.below(2))
  tile = Tile {
    zoom,
    column: beside_seam(edit rng, zoom),
    row: beside_seam(edit rng, zoom),
    margin,
  }

  unit = 1 << (20 - zoom)
  for i in 0..90 {
    (x, y) = (around(edit rng, tile.column, margin, unit), around(edit rng, tile.row, margin, unit))
    size = unit << (3 + rng.below(10))
    points = List.filled_by(3, k => Point {
      x: (x + k * (rng.below(2 * size) - size)).clamp(0, world_size),
      y: (y + k * (rng.below(2 * size) - size)).clamp(0, world_size),
    })

    shape = Shape(match i % 3 {
      0 => :point(points[0])
      1 => :line(points[..2])
      else => :polygon([points + [points[0]]])
    })

    _ = map.apply(:put("s{i}", "base", shape))
    shapes.push(("s{i}", shape))
  }

  shapes.sort_by(((name, shape)) => atlas.place_of(name, shape))
  expect text_of(pieces_of(map, tile))
    == shapes.map(((name, shape)) => shape.line_in(tile, name)).join("")
}

// Two of the ends, in order. Either may be one unit off.
fn span_among(edit rng: random.Rng, ends: [Int]) -> (Int, Int) {
  two = List.filled_by(2, _ => {
    (ends[rng.below(ends.size)] + rng.below(4) / 3).clamp(0, world_size)
  })

  (min(two[0], two[1]), max(two[0], two[1]))
}

fn lies_within(inner: Bounds, outer: Bounds) -> Bool {
  outer.has(Point { x: inner.left, y: inner.top })
    and outer.has(Point { x: inner.right, y: inner.bottom })
}

// The boxes share a few edges, so they're often nested, touching, equal or flat.
test "a shape comes after any larger one whose box holds its own, and before points" (seed: u64) {
  var rng = random.new(seed), map = Atlas(), boxes = Map<Text, Bounds>()
  zoom = rng.below(21)
  tile = Tile {
    zoom,
    column: beside_seam(edit rng, zoom),
    row: beside_seam(edit rng, zoom),
    margin: rng.below(2) * 64,
  }

  square = tile.square_in_world()
  xs = List.filled_by(5, _ => near(edit rng, square.left, square.right)) + [square.left + 9]
  ys = List.filled_by(5, _ => near(edit rng, square.top, square.bottom)) + [square.top + 9]
  for _ in 0..60 {
    ((left, right), (top, bottom)) = (span_among(edit rng, xs), span_among(edit rng, ys))
    (name, box, kind) = ("s{rng.below(99)}", Bounds { left, top, right, bottom }, rng.below(5))
    corners = outline_of(box)
    _ = map.apply(:put(name, "base", Shape(match kind {
      0 => :point(corners[0])
      1 | 2 => :line([corners[0], corners[2]])
      else => :polygon([corners])
    })))

    if kind == 0 { _ = boxes.swap_remove(name) } else { boxes[name] = box }
  }

  names = text_of(pieces_of(map, tile)).lines().map(line => "{line.cut(' ').0}")
  painted = names.map(name => boxes.get(name))
  for i, later in painted {
    outer = later else continue
    for earlier in painted[..i] {
      expect earlier is some(inner) and (inner == outer or not lies_within(inner, outer))
    }
  }
}

test "a margin doesn't look at the shapes in the middle of the next tile" {
  var map = Atlas()
  for i in 0..5000 {
    (from, to) = (Point { x: 6_000_000, y: 2_200_000 + i }, Point { x: 6_100_000, y: 2_200_000 })
    _ = map.apply(:put("p{i}", "base", Shape(:point(from))))
    _ = map.apply(:put("l{i}", "base", Shape(:line([from, to]))))
  }

  expect pieces_of(map, Tile { zoom: 10, column: 0, row: 0, margin: 512 }).size == 1
}

test "a margin of 64 doesn't look at the points that are 130 units away" {
  var map = Atlas()
  for i in 0..5000 {
    _ = map.apply(:put("p{i}", "base", Shape(:point(Point { x: (4096 + 130) << 10, y: 800 * i }))))
  }

  expect pieces_of(map, Tile { zoom: 10, column: 0, row: 0, margin: 64 }).size == 1
}

fn set_layer(edit map: Atlas, name: atlas.Name, order: Int, first: Int, last: Int) {
  _ = map.apply(:layer(name, layers.Settings.of(order, first, last) else panic("bad settings")))
}

// Each layer has the same shapes under other names, so pieces end in the same cells of several.
test "each layer is drawn as it would be alone in base, wherever the pieces end" (seed: u64) {
  var rng = random.new(seed), map = Atlas(), expected = ""
  shapes = List.filled_by(rng.below(60), i => {
    points = List.filled_by(3, _ => Point { x: rng.below(world_size), y: rng.below(world_size) })
    Shape(match i % 3 {
      0 => :point(points[0])
      1 => :line(points)
      else => :polygon([points + [points[0]]])
    })
  })

  tile = Tile { zoom: 1, column: rng.below(2), row: 0 }
  for order, layer in ["water", "roads", "shops"] {
    var alone = Atlas()
    set_layer(edit map, layer, order, 0, 20)
    for i, shape in shapes {
      _ = map.apply(:put("{layer}{i}", layer, shape))
      _ = alone.apply(:put("{layer}{i}", "base", shape))
    }

    for line in text_of(pieces_of(alone, tile)).lines() {
      (name, drawing) = line.cut(' ')
      expected.add("{name} IN {layer} {drawing else ""}\n")
    }
  }

  expect text_of(pieces_of(map, tile)) == expected
}

test "the shapes of a layer that isn't shown aren't looked at" {
  var map = Atlas()
  set_layer(edit map, "shops", 1, 14, 20)
  for i in 0..5000 {
    _ = map.apply(:put("p{i}", "shops", Shape(:point(Point { x: i, y: 1 }))))
  }

  expect pieces_of(map, whole_world()) == [Piece { bytes: [], is_last: true }]
}

// Each layer has a point between most of the margin's runs, so no skip goes far.
test "a search that only skips empty runs is broken into pieces, and loses nothing" {
  var map = Atlas()
  for order in 0..200 {
    set_layer(edit map, "n{order}", order, 0, 20)
    for i in 0..32 {
      for k, (x, y) in [(4096 + 128, 128 * i), (128 * i, 4096 + 128)] {
        _ = map.apply(:put("p{order}-{i}-{k}", "n{order}", Shape(:point(Point {
          x: (x << 10) + 2000,
          y: (y << 10) + 2000,
        }))))
      }
    }
  }

  _ = map.apply(:put("last", "n199", Shape(:point(Point { x: 4100 << 10, y: 4100 << 10 }))))
  pieces = pieces_of(map, Tile { zoom: 10, column: 0, row: 0, margin: 64 })
  expect pieces.size > 1 and text_of(pieces) == "last IN n199 POINT (4100 4100)\n"
}
