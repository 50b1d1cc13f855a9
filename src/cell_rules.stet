// The rule that the index has to keep, and its proof.
part of cells

// A tile searches the home of every shape that it can show.
pub proof fn home_is_searched(bounds: Bounds, tile: Tile) {
  require tile.can_show(bounds)
  claim any run in to_search(tile) { run.has(home(bounds)) }

  if bounds.extent() == 0 {
    point = Point { x: bounds.left, y: bounds.top }
    deep = deepest_tile(point.x, point.y)
    up = max_zoom - tile.zoom
    own = Tile { zoom: tile.zoom, column: deep.column >> up, row: deep.row >> up }
    rounding_stays_near(point.x, tile.column, tile.zoom)
    rounding_stays_near(point.y, tile.row, tile.zoom)
    overlaps_ancestors(own, deep, max_zoom)
    prove is_near(own, tile)
    prove own == tile or is_ever_on_seam(point)
  }
}

spec fn Run.has(self, cell: Int) -> Bool { @first <= cell <= @last }

spec fn is_near(a: Tile, b: Tile) -> Bool {
  a.zoom == b.zoom
    and a.margin == 0
    and (a.column - b.column).abs() <= 1
    and (a.row - b.row).abs() <= 1
}

spec fn is_searched_for_paths(cell: Int, tile: Tile) -> Bool {
  any level in 0..=min(tile.zoom + pixel_depth, max_zoom) { overlapping(tile, level).has(cell) }
}

// ## The tree

spec fn number(zoom: Int, column: Int, row: Int) -> Int {
  require zoom >= 0, column >= 0, row >= 0
  claim 1 << (2 * zoom) <= result < 2 << (2 * zoom)

  if zoom == 0 { return 1 }
  4 * number(zoom - 1, column / 2, row / 2) + 2 * (row % 2) + column % 2
}

// The cell at this level that holds a tile of the deepest zoom.
spec fn ancestor(deep: Tile, level: Int) -> Int {
  require 0 <= level <= max_zoom

  number(level, deep.column >> (max_zoom - level), deep.row >> (max_zoom - level))
}

proof fn halves(n: Coordinate, count: Zoom) {
  claim n >> (count + 1) == (n >> count) / 2
  claim ((n >> count) & 1) == (n >> count) % 2
}

proof fn has_parent(deep: Tile, level: Int) {
  require 0 < level <= max_zoom
  claim ancestor(deep, level) / 4 == ancestor(deep, level - 1)

  halves(deep.column, max_zoom - level)
}

proof fn has_ancestor(deep: Tile, level: Zoom, up: Zoom) {
  require up <= level
  claim ancestor(deep, level) >> (2 * up) == ancestor(deep, level - up)

  if up > 0 {
    has_ancestor(deep, level, up - 1)
    has_parent(deep, level - up + 1)
  }
}

proof fn numbers_differ(zoom: Zoom, a: (Int, Int), b: (Int, Int)) {
  require 0 <= a.0 < 1 << zoom, 0 <= a.1 < 1 << zoom, 0 <= b.0 < 1 << zoom, 0 <= b.1 < 1 << zoom
  claim if number(zoom, a.0, a.1) == number(zoom, b.0, b.1) { a == b }

  if zoom > 0 {
    numbers_differ(zoom - 1, (a.0 / 2, a.1 / 2), (b.0 / 2, b.1 / 2))
  }
}

proof fn tiles_share_no_cell(a: Tile, b: Tile) {
  require a.zoom == b.zoom, a != b
  claim overlapping(a, max_zoom).last < overlapping(b, max_zoom).first
    or overlapping(b, max_zoom).last < overlapping(a, max_zoom).first

  numbers_differ(a.zoom, (a.column, a.row), (b.column, b.row))
}

proof fn overlaps_ancestors(tile: Tile, deep: Tile, level: Zoom) {
  require deep.column >> (max_zoom - tile.zoom) == tile.column
  require deep.row >> (max_zoom - tile.zoom) == tile.row
  claim overlapping(tile, level).has(ancestor(deep, level))

  if level <= tile.zoom {
    has_ancestor(deep, tile.zoom, tile.zoom - level)
  } else {
    has_ancestor(deep, level, level - tile.zoom)
  }
}

// ## Rounding
//
// These are about x and columns, and serve for y and rows too.

spec fn deepest_column(x: Int) -> Int { min(max(x, 0), world_size - 1) / units_per_tile }

spec fn snapped(x: Coordinate, zoom: Zoom) -> Coordinate { grid.snap(Point { x, y: x }, zoom).x }

// Rounding only takes a point out of its own column by putting it on the seam with the next.
proof fn rounding_stays_near(x: Coordinate, column: Coordinate, zoom: Zoom) {
  require column < 1 << zoom
  require column * units_per_tile <= snapped(x, zoom) <= (column + 1) * units_per_tile

  spec own = deepest_column(x) >> (max_zoom - zoom)
  claim own == column or ((own - column).abs() == 1 and is_seam(snapped(x, zoom), zoom))
}

// The first of the deepest columns that is both in `column` and at or after `first`.
spec fn first_shared(first: Int, column: Int, zoom: Zoom) -> Int {
  max(first, column << (max_zoom - zoom))
}

proof fn slack_reaches_column(
  left: Coordinate,
  right: Coordinate,
  slack: Int,
  column: Coordinate,
  zoom: Zoom,
) {
  require left <= right, column < 1 << zoom, slack >= grid.unit_size(zoom) / 2
  require snapped(left, zoom) <= (column + 1) * units_per_tile
  require snapped(right, zoom) >= column * units_per_tile

  spec both = first_shared(deepest_column(left - slack - 1), column, zoom)
  claim both <= deepest_column(right + slack) and both >> (max_zoom - zoom) == column
}

proof fn shift_keeps_order(low: Coordinate, middle: Coordinate, high: Coordinate, count: Zoom) {
  require low <= middle <= high, low >> count == high >> count
  claim middle >> count == low >> count and high - low < 1 << count
}

spec fn are_corners(first: Tile, last: Tile, bounds: Bounds) -> Bool {
  slack = bounds.extent() / 16
  first.column == deepest_column(bounds.left - slack - 1)
    and first.row == deepest_column(bounds.top - slack - 1)
    and last.column == deepest_column(bounds.right + slack)
    and last.row == deepest_column(bounds.bottom + slack)
}

proof fn slack_is_enough(bounds: Bounds, first: Tile, last: Tile) {
  require are_corners(first, last, bounds)
  claim every tile: Tile {
    every level in 0..=max_zoom {
      if bounds.extent() > 0
          and tile.can_show(bounds)
          and ancestor(first, level) == ancestor(last, level) {
        is_searched_for_paths(ancestor(first, level), tile)
      }
    }
  } by {
    path_is_found(bounds, first, last, tile, level)
  }
}

proof fn path_is_found(bounds: Bounds, first: Tile, last: Tile, tile: Tile, level: Zoom) {
  require are_corners(first, last, bounds), bounds.extent() > 0, tile.can_show(bounds)
  require ancestor(first, level) == ancestor(last, level)
  claim level <= tile.zoom + pixel_depth
  claim overlapping(tile, level).has(ancestor(first, level))

  // Some tile of the deepest zoom is both inside `tile` and between the corners.
  slack = bounds.extent() / 16
  slack_reaches_column(bounds.left, bounds.right, slack, tile.column, tile.zoom)
  slack_reaches_column(bounds.top, bounds.bottom, slack, tile.row, tile.zoom)
  deep = Tile {
    zoom: max_zoom,
    column: first_shared(first.column, tile.column, tile.zoom),
    row: first_shared(first.row, tile.row, tile.zoom),
  }

  // So the corners' ancestor is its ancestor too.
  up = max_zoom - level
  numbers_differ(level, (first.column >> up, first.row >> up), (last.column >> up, last.row >> up))
  shift_keeps_order(first.column, deep.column, last.column, up)
  shift_keeps_order(first.row, deep.row, last.row, up)
  overlaps_ancestors(tile, deep, level)

  // That cell holds the bounds, which span a pixel.
  prove bounds.extent() <= units_per_tile << up
}
