// The rules that the index has to keep, and their proofs.
part of cells

// A tile searches the home of every shape that it can show.
pub proof fn home_is_searched(bounds: Bounds, tile: Tile) {
  require tile.can_show(bounds)
  claim any run in to_search(tile) { run.has(home(bounds)) }

  if bounds.extent() == 0 {
    point = Point { x: bounds.left, y: bounds.top }
    deep = deepest_node(point.x, point.y)
    up = max_zoom - tile.zoom
    own = Node { zoom: tile.zoom, column: deep.column >> up, row: deep.row >> up }
    rounding_stays_near(point.x, tile.column, tile.zoom, tile.margin)
    rounding_stays_near(point.y, tile.row, tile.zoom, tile.margin)
    overlaps_ancestors(own, deep, max_zoom)
    prove is_near(own, tile)
    prove is_reached(deep, tile) or is_ever_on_seam(point)
  }
}

// A shape is never filed after one that lies within its bounds.
pub proof fn outer_home_is_no_later(outer: Bounds, inner: Bounds) {
  require outer.holds(inner)
  claim home(outer) <= home(inner)

  if inner.extent() > 0 {
    (first, last) = corners(outer)
    (inner_first, inner_last) = corners(inner)
    prove every level in 0..=max_zoom {
      if ancestor(first, level) == ancestor(last, level) {
        ancestor(inner_first, level) == ancestor(first, level) == ancestor(inner_last, level)
      }
    } by {
      shares_ancestor(inner_first, first, last, level)
      shares_ancestor(inner_last, first, last, level)
    }
  }
}

// The deepest nodes at the top left and the bottom right of a path's bounds, with their slack.
spec fn corners(bounds: Bounds) -> (Node, Node) {
  slack = slack_of(bounds)
  (left, right) = (deepest_column(bounds.left - slack - 1), deepest_column(bounds.right + slack))
  (top, bottom) = (deepest_column(bounds.top - slack - 1), deepest_column(bounds.bottom + slack))
  (
    Node { zoom: max_zoom, column: left, row: top },
    Node { zoom: max_zoom, column: right, row: bottom },
  )
}

// The farthest that rounding can move a path, at a zoom where it's large enough to see.
spec fn slack_of(bounds: Bounds) -> Int { bounds.extent() / 16 }

// An ancestor of both corners is also that of every node between them, so it spans them.
proof fn shares_ancestor(deep: Node, first: Node, last: Node, level: Zoom) {
  require first.zoom == max_zoom, last.zoom == max_zoom
  require is_between(deep, first, last), ancestor(first, level) == ancestor(last, level)
  claim ancestor(deep, level) == ancestor(first, level)
  claim max(last.column - first.column, last.row - first.row) < 1 << (max_zoom - level)

  up = max_zoom - level
  numbers_differ(level, (first.column >> up, first.row >> up), (last.column >> up, last.row >> up))
  shift_keeps_order(first.column, deep.column, last.column, up)
  shift_keeps_order(first.row, deep.row, last.row, up)
}

spec fn Run.has(self, cell: Int) -> Bool { @first <= cell <= @last }

spec fn is_near(node: Node, tile: Tile) -> Bool {
  node.zoom == tile.zoom
    and (node.column - tile.column).abs() <= 1
    and (node.row - tile.row).abs() <= 1
}

spec fn is_searched_for_paths(cell: Int, tile: Tile) -> Bool {
  any level in 0..=min(tile.zoom + pixel_depth, max_zoom) {
    any deep: Node { is_reached(deep, tile) and ancestor(deep, level) == cell }
  }
}

// ## A tile's reach
//
// That is the nodes of the deepest zoom that it searches: its own, and those under its margin.

spec fn first_reached(column: Int, zoom: Zoom, margin: Margin) -> Int {
  if margin == 0 { return column << (max_zoom - zoom) }
  deepest_column((column * units_per_tile - margin - 1) * grid.unit_size(zoom))
}

spec fn last_reached(column: Int, zoom: Zoom, margin: Margin) -> Int {
  if margin == 0 { return ((column + 1) << (max_zoom - zoom)) - 1 }
  deepest_column(((column + 1) * units_per_tile + margin + 1) * grid.unit_size(zoom))
}

spec fn is_column_reached(deep: Int, column: Int, zoom: Zoom, margin: Margin) -> Bool {
  first_reached(column, zoom, margin) <= deep <= last_reached(column, zoom, margin)
}

spec fn is_reached(deep: Node, tile: Tile) -> Bool {
  is_column_reached(deep.column, tile.column, tile.zoom, tile.margin)
    and is_column_reached(deep.row, tile.row, tile.zoom, tile.margin)
}

spec fn has_cell(runs: [Run], cell: Int) -> Bool {
  any run in runs { run.has(cell) }
}

// The runs have each cell, at this level of this tree, that holds any of the tile's reach.
spec fn has_reach(runs: [Run], tile: Tile, level: Zoom, tree: Cell) -> Bool {
  every deep: Node {
    if is_reached(deep, tile) { has_cell(runs, tree + ancestor(deep, level)) }
  }
}

spec fn are_in_order(runs: [Run]) -> Bool {
  every i in 0..runs.size {
    every j in 0..i { runs[j].last < runs[i].first }
  }
}

// The runs are all of one level, and have the tile's reach with no cell twice.
spec fn is_cover(runs: [Run], tile: Tile, level: Zoom) -> Bool {
  are_in_order(runs)
    and has_reach(runs, tile, level, 0)
    and every run in runs { 1 << (2 * level) <= run.first <= run.last < 2 << (2 * level) }
}

proof fn overlaps_own_reach(tile: Tile, level: Zoom) {
  require tile.margin == 0
  claim every deep: Node {
    if is_reached(deep, tile) { overlapping(node_of(tile), level).has(ancestor(deep, level)) }
  } by {
    overlaps_ancestors(node_of(tile), deep, level)
  }
}

spec fn patch_at(deep: Node, zoom: Zoom) -> Node {
  Node { zoom, column: deep.column >> (max_zoom - zoom), row: deep.row >> (max_zoom - zoom) }
}

spec fn is_between(node: Node, first: Node, last: Node) -> Bool {
  first.column <= node.column <= last.column and first.row <= node.row <= last.row
}

proof fn patch_stays_between(deep: Node, first: Node, last: Node, zoom: Zoom) {
  require is_between(deep, first, last)
  claim is_between(patch_at(deep, zoom), patch_at(first, zoom), patch_at(last, zoom))
}

proof fn overlaps_if_nested(patch: Node, node: Node) {
  claim overlapping(node, patch.zoom).has(cell_of(patch)) == are_nested(patch, node)

  (large, small) = if patch.zoom < node.zoom { (patch, node) } else { (node, patch) }
  up = small.zoom - large.zoom
  number_of_ancestor(small, up)
  descends_from(cell_of(small), cell_of(large), up)
  numbers_differ(large.zoom, (large.column, large.row), (small.column >> up, small.row >> up))
}

proof fn descends_from(cell: Size, above: Size, depth: Zoom) {
  spec count = 1 << (2 * depth)
  claim (cell >> (2 * depth) == above) == (above * count <= cell < (above + 1) * count)
}

proof fn number_of_ancestor(node: Node, up: Zoom) {
  require up <= node.zoom
  claim number(node.zoom, node.column, node.row) >> (2 * up)
    == number(node.zoom - up, node.column >> up, node.row >> up)

  if up > 0 {
    number_of_ancestor(node, up - 1)
    halves(node.column, up - 1)
    halves(node.row, up - 1)
  }
}

proof fn descendants_cover(runs: List<Run>, tile: Tile, level: Zoom, below: Zoom) {
  require is_cover(runs, tile, level), level <= below
  claim is_cover(descendants(runs, below - level), tile, below)

  prove every deep: Node {
    ancestor(deep, below) >> (2 * (below - level)) == ancestor(deep, level)
  } by {
    has_ancestor(deep, below, below - level)
  }
}

// ## The tree

spec fn number(zoom: Int, column: Int, row: Int) -> Int {
  require zoom >= 0, column >= 0, row >= 0
  claim 1 << (2 * zoom) <= result < 2 << (2 * zoom)

  if zoom == 0 { return 1 }
  4 * number(zoom - 1, column / 2, row / 2) + 2 * (row % 2) + column % 2
}

// The cell at this level that holds a node of the deepest zoom.
spec fn ancestor(deep: Node, level: Int) -> Int {
  require 0 <= level <= max_zoom

  number(level, deep.column >> (max_zoom - level), deep.row >> (max_zoom - level))
}

proof fn halves(n: Coordinate, count: Zoom) {
  claim n >> (count + 1) == (n >> count) / 2
  claim ((n >> count) & 1) == (n >> count) % 2
}

proof fn has_parent(deep: Node, level: Int) {
  require 0 < level <= max_zoom
  claim ancestor(deep, level) / 4 == ancestor(deep, level - 1)

  halves(deep.column, max_zoom - level)
}

proof fn has_ancestor(deep: Node, level: Zoom, up: Zoom) {
  require up <= level
  claim ancestor(deep, level) >> (2 * up) == ancestor(deep, level - up)

  if up > 0 {
    has_ancestor(deep, level, up - 1)
    has_parent(deep, level - up + 1)
  }
}

proof fn numbers_differ(zoom: Zoom, a: (Int, Int), b: (Int, Int)) {
  require 0 <= a.0 < 1 << zoom, 0 <= a.1 < 1 << zoom, 0 <= b.0 < 1 << zoom, 0 <= b.1 < 1 << zoom
  claim if number(zoom, a.0, a.1) == number(zoom, b.0, b.1) { a == b }

  if zoom > 0 {
    numbers_differ(zoom - 1, (a.0 / 2, a.1 / 2), (b.0 / 2, b.1 / 2))
  }
}

proof fn nodes_share_no_cell(a: Node, b: Node) {
  require a.zoom == b.zoom, a.column != b.column or a.row != b.row
  claim overlapping(a, max_zoom).last < overlapping(b, max_zoom).first
    or overlapping(b, max_zoom).last < overlapping(a, max_zoom).first

  numbers_differ(a.zoom, (a.column, a.row), (b.column, b.row))
}

proof fn overlaps_ancestors(node: Node, deep: Node, level: Zoom) {
  require deep.column >> (max_zoom - node.zoom) == node.column
  require deep.row >> (max_zoom - node.zoom) == node.row
  claim overlapping(node, level).has(ancestor(deep, level))

  if level <= node.zoom {
    has_ancestor(deep, node.zoom, node.zoom - level)
  } else {
    has_ancestor(deep, level, level - node.zoom)
  }
}

// ## Rounding
//
// These are about x and columns, and serve for y and rows too.

spec fn deepest_column(x: Int) -> Int { min(max(x, 0), world_size - 1) / units_per_tile }

spec fn snapped(x: Coordinate, zoom: Zoom) -> Coordinate { grid.snap(Point { x, y: x }, zoom).x }

// Rounding only brings in a point from beyond the reach by putting it on the seam with the next
// column.
proof fn rounding_stays_near(x: Coordinate, column: Coordinate, zoom: Zoom, margin: Margin) {
  require column < 1 << zoom
  require -margin <= snapped(x, zoom) - column * units_per_tile <= units_per_tile + margin
  claim ((deepest_column(x) >> (max_zoom - zoom)) - column).abs() <= 1
  claim is_column_reached(deepest_column(x), column, zoom, margin)
    or is_seam(snapped(x, zoom), zoom)
}

// The first of the deepest columns that is both reached from `column` and at or after `first`.
spec fn first_shared(first: Int, column: Int, zoom: Zoom, margin: Margin) -> Int {
  max(first, first_reached(column, zoom, margin))
}

proof fn slack_reaches_column(
  left: Coordinate,
  right: Coordinate,
  slack: Int,
  column: Coordinate,
  zoom: Zoom,
  margin: Margin,
) {
  require left <= right, column < 1 << zoom, slack >= grid.unit_size(zoom) / 2
  require snapped(left, zoom) <= (column + 1) * units_per_tile + margin
  require snapped(right, zoom) >= column * units_per_tile - margin

  spec both = first_shared(deepest_column(left - slack - 1), column, zoom, margin)
  claim both <= deepest_column(right + slack) and is_column_reached(both, column, zoom, margin)
}

proof fn shift_keeps_order(low: Coordinate, middle: Coordinate, high: Coordinate, count: Zoom) {
  require low <= middle <= high, low >> count == high >> count
  claim middle >> count == low >> count and high - low < 1 << count
}

proof fn slack_is_enough(bounds: Bounds) {
  spec first = corners(bounds).0
  spec last = corners(bounds).1
  claim every tile: Tile {
    every level in 0..=max_zoom {
      if bounds.extent() > 0
          and tile.can_show(bounds)
          and ancestor(first, level) == ancestor(last, level) {
        is_searched_for_paths(ancestor(first, level), tile)
      }
    }
  } by {
    path_is_found(bounds, first, last, tile, level)
  }
}

proof fn path_is_found(bounds: Bounds, first: Node, last: Node, tile: Tile, level: Zoom) {
  require (first, last) == corners(bounds), bounds.extent() > 0, tile.can_show(bounds)
  require ancestor(first, level) == ancestor(last, level)
  claim level <= tile.zoom + pixel_depth
  claim any deep: Node {
    is_reached(deep, tile) and ancestor(deep, level) == ancestor(first, level)
  }

  // Some node of the deepest zoom is both in the reach of `tile` and between the corners.
  slack = slack_of(bounds)
  slack_reaches_column(bounds.left, bounds.right, slack, tile.column, tile.zoom, tile.margin)
  slack_reaches_column(bounds.top, bounds.bottom, slack, tile.row, tile.zoom, tile.margin)
  deep = Node {
    zoom: max_zoom,
    column: first_shared(first.column, tile.column, tile.zoom, tile.margin),
    row: first_shared(first.row, tile.row, tile.zoom, tile.margin),
  }

  shares_ancestor(deep, first, last, level)

  // That cell holds the bounds, which span a pixel.
  prove bounds.extent() <= units_per_tile << (max_zoom - level)
}
