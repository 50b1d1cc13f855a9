// The rules for what tiles draw of a shape.
part of shape

// The shape has just the points that the user gave, and its bounds are theirs.
spec fn Shape.is_made_from(self, given: Geometry) -> Bool {
  match (given, @form) {
    (:point(point), :point(kept)) => kept == point and @bounds.is_around([point])
    (:line(points), :line(path)) => {
      path.points() == points and @bounds.is_around(points) and path.fits(@bounds)
    }
    (:polygon(rings), :polygon(paths)) => {
      paths.size == rings.size > 0
        and @bounds.is_around(rings[0])
        and paths[0].fits(@bounds)
        and every i, path in paths {
          path.points() == rings[i] and rings[i].size > 0 and path.fits(Bounds.around(rings[i]))
        }
    }
    else => false
  }
}

// A point isn't cut, so only its bounds keep it out of other tiles.
spec fn Shape.has_own_point(self) -> Bool {
  if @form is :point(point) { @is_made_from(:point(point)) } else { true }
}

spec fn is_inside(drawing: Drawing, area: Bounds) -> Bool {
  match drawing {
    :point(point) => area.has(point)
    :lines(paths) | :polygon(paths) => paths.all(path => path.all(point => area.has(point)))
  }
}

// ## Points

// A point is in just the tiles that it's rounded into, which include all those that it lies in.
pub proof fn points_are_drawn(shape: Shape, point: Point, tile: Tile) {
  require shape.is_made_from(:point(point))

  spec rounded = grid.snap(point, tile.zoom)
  claim if tile.area().has(rounded) {
    shape.drawing_in(tile) == some(:point(rounded))
  } else {
    shape.drawing_in(tile) is none
  }

  claim if tile.square_in_world().has(point) {
    tile.square().has(rounded) and tile.area().has(rounded)
  }
}

// ## Lines

spec fn line_has(drawing: Drawing?, point: Point) -> Bool {
  drawing is some(:lines(paths)) and clip.has_point(paths, point)
}

// **A line crossing between two tiles meets their shared edge at the same whole-number point.**
// That includes a line that only touches the edge, and one that crosses at a corner. The tiles
// may have any margins.
pub proof fn west_and_east_tiles_agree(
  shape: Shape,
  path: RankedPath,
  i: Int,
  west: Tile,
  east: Tile,
) {
  require shape.form == :line(path), path.fits(shape.bounds)
  require east.zoom == west.zoom, east.column == west.column + 1, east.row == west.row

  spec shown = path.at_zoom(west.zoom)
  spec edge = west.square()
  claim if 1 <= i < shown.size {
    (a, b) = (shown[i - 1], shown[i])
    if clip.reaches_edge(a, b, edge.right, edge.top, edge.bottom) {
      point = clip.nearest_crossing(a, b, edge.right, edge.top, edge.bottom)
      line_has(shape.drawing_in(west), point) and line_has(shape.drawing_in(east), point)
    }
  }
}

pub proof fn north_and_south_tiles_agree(
  shape: Shape,
  path: RankedPath,
  i: Int,
  north: Tile,
  south: Tile,
) {
  require shape.form == :line(path), path.fits(shape.bounds)
  require south.zoom == north.zoom, south.column == north.column, south.row == north.row + 1

  spec shown = path.at_zoom(north.zoom)
  spec edge = north.square()
  claim if 1 <= i < shown.size {
    (a, b) = (shown[i - 1].flipped(), shown[i].flipped())
    if clip.reaches_edge(a, b, edge.bottom, edge.left, edge.right) {
      point = clip.nearest_crossing(a, b, edge.bottom, edge.left, edge.right).flipped()
      line_has(shape.drawing_in(north), point) and line_has(shape.drawing_in(south), point)
    }
  }
}

// A line never comes up to an edge in one tile and is missing there in the next.
pub proof fn no_loose_ends(
  shape: Shape,
  path: RankedPath,
  point: Point,
  first: Tile,
  second: Tile,
) {
  require shape.form == :line(path), path.fits(shape.bounds)
  require first.zoom == second.zoom
  require clip.is_along_shared_edge(point, first.square(), second.square())
  claim line_has(shape.drawing_in(first), point) == line_has(shape.drawing_in(second), point)

  // Both tiles cut the same line, and whether it meets their edge here doesn't depend on the tile.
  clip.cuts_agree_along_edge(path.at_zoom(first.zoom), point, first.square(), second.square())
}

// A margin takes no point from a line, and adds none inside the square.
pub proof fn margin_spares_the_square(shape: Shape, path: RankedPath, point: Point, tile: Tile) {
  require shape.form == :line(path), path.fits(shape.bounds)

  spec bare = Tile { ..tile, margin: 0 }
  claim if line_has(shape.drawing_in(bare), point) { line_has(shape.drawing_in(tile), point) }
  claim if clip.is_interior(point, tile.square()) and line_has(shape.drawing_in(tile), point) {
    line_has(shape.drawing_in(bare), point)
  }
}

// Once a line is a pixel wide or high, each of its ends is in every tile that it's rounded into.
pub proof fn ends_are_drawn(shape: Shape, points: List<Point>, end: Int, tile: Tile) {
  require shape.is_made_from(:line(points)), points.size >= 2, end == 0 or end == points.size - 1
  require shape.bounds.extent() >= grid.pixel_size(tile.zoom)

  spec point = grid.snap(points[end], tile.zoom)
  claim if tile.area().has(point) { line_has(shape.drawing_in(tile), point) }
}

// ## Polygons

spec fn polygon_fills(drawing: Drawing?, spot: Point) -> Bool {
  drawing is some(:polygon(rings)) and clip.fills(rings, spot)
}

// What `drawing_in` claims of a polygon is about closed rings, and simplifying never opens one.
pub proof fn rings_stay_closed(path: RankedPath, bounds: Bounds, zoom: grid.Zoom) {
  require path.fits(bounds), path.points().first() == path.points().last()
  claim path.at_zoom(zoom).first() == path.at_zoom(zoom).last()
}

// ## Judging a shape by its bounds

proof fn bounds_hide_no_area(outline: RankedPath, bounds: Bounds, tile: Tile) {
  require outline.fits(bounds)
  claim every spot: Point {
    if tile.area().has(spot) and not tile.can_show(bounds) {
      not clip.encloses(outline.at_zoom(tile.zoom), spot)
    }
  } by {
    stays_in_bounds(outline, bounds, tile.zoom)
    rounded = grid.snap_bounds(bounds, tile.zoom)
    if not rounded.has(spot) {
      clip.ring_stays_in_bounds(spot, outline.at_zoom(tile.zoom), rounded)
    }
  }
}

proof fn bounds_hide_no_line(path: RankedPath, bounds: Bounds, tile: Tile) {
  require path.fits(bounds)
  claim every point: Point {
    tile.can_show(bounds)
      or not clip.belongs_in_line(point, path.at_zoom(tile.zoom), tile.square(), tile.area())
  }

  stays_in_bounds(path, bounds, tile.zoom)
  (points, rounded) = (path.at_zoom(tile.zoom), grid.snap_bounds(bounds, tile.zoom))
  clip.distant_line_is_absent(points, rounded, tile.square())
  clip.distant_line_is_absent(points, rounded, tile.area())
}

proof fn stays_in_bounds(path: RankedPath, bounds: Bounds, zoom: grid.Zoom) {
  require path.fits(bounds)
  claim every point in path.at_zoom(zoom) { grid.snap_bounds(bounds, zoom).has(point) }
  claim if bounds.extent() < grid.pixel_size(zoom) { path.at_zoom(zoom).is_empty() }
}
