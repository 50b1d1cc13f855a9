// A quadtree, flattened into numbers so that a sorted index can hold it.
//
// A node of the tree is the square of some tile, and a cell is a node's number. The whole world is
// 1, and the four quarters of cell n are 4n to 4n + 3. So a cell's descendants at any one zoom have
// consecutive numbers.
part cell_rules

import ./geometry { Bounds, Coordinate, Point, world_size }
import ./grid { Margin, max_zoom, Tile, units_per_tile, Zoom }

// Unlike the `Tile` that a viewer asks for, a node has no margin.
data Node { zoom: Zoom, column: Coordinate, row: Coordinate }
  where column < 1 << zoom and row < 1 << zoom

fn Node.of(zoom: Zoom, column: Int, row: Int) -> Node? {
  if 0 <= column < 1 << zoom and 0 <= row < 1 << zoom { Node { zoom, column, row } } else { none }
}

fn node_of(tile: Tile) -> Node { Node { zoom: tile.zoom, column: tile.column, row: tile.row } }

pub type Cell = Int
pub data Run { first: Cell, last: Cell }

// A cell that is this many levels below a tile is one of its pixels.
const pixel_depth = 9

// Points are seen at every zoom, so they have a tree of their own, whose numbers start here.
const point_tree = 4 << (2 * max_zoom)

// About one point in a hundred is rounded onto a seam at some zoom, and is then in the tiles on
// both sides. Those have a third tree, so that a tile needn't look through all its neighbors'
// points.
const seam_tree = 2 * point_tree

fn cell_of(node: Node) -> Cell {
  claim result == number(node.zoom, node.column, node.row)

  var cell = 1
  for bit in reverse 0..node.zoom {
    invariant cell == number(node.zoom - bit, node.column >> bit, node.row >> bit)

    proof halves(node.column, bit)
    proof halves(node.row, bit)
    cell = 4 * cell + 2 * ((node.row >> bit) & 1) + ((node.column >> bit) & 1)
  }

  cell
}

// Where a shape is filed.
pub fn home(bounds: Bounds) -> Cell {
  if bounds.extent() > 0 { return path_home(bounds) }
  point = Point { x: bounds.left, y: bounds.top }
  tree = if is_ever_on_seam(point) { seam_tree } else { point_tree }
  tree + cell_of(deepest_node(point.x, point.y))
}

// The smallest cell that holds the bounds, and all that they can be rounded to.
fn path_home(bounds: Bounds) -> Cell {
  claim every tile: Tile {
    if bounds.extent() > 0 and tile.can_show(bounds) { is_searched_for_paths(result, tile) }
  }

  // Rounding moves a point by up to half a unit, and a path is only seen while it spans a pixel.
  slack = bounds.extent() / (2 * grid.units_per_pixel)

  // What lies on a tile's edge also touches the tile on the other side.
  first = deepest_node(bounds.left - slack - 1, bounds.top - slack - 1)
  last = deepest_node(bounds.right + slack, bounds.bottom + slack)
  proof slack_is_enough(bounds)
  common_ancestor(first, last)
}

fn common_ancestor(a: Node, b: Node) -> Cell {
  require a.zoom == max_zoom, b.zoom == max_zoom
  claim any level in 0..=max_zoom { result == ancestor(a, level) == ancestor(b, level) }

  // It's the deepest.
  claim every level in 0..=max_zoom {
    if ancestor(a, level) == ancestor(b, level) { ancestor(a, level) <= result }
  }

  var first = cell_of(a), last = cell_of(b)
  spec var level = max_zoom
  while first != last {
    invariant 0 <= level <= max_zoom and first == ancestor(a, level) and last == ancestor(b, level)
    invariant every below in level + 1..=max_zoom { ancestor(a, below) != ancestor(b, below) }
    decreases level

    proof has_parent(a, level)
    proof has_parent(b, level)
    (first, last) = (first / 4, last / 4)
    spec level -= 1
  }

  first
}

// The deepest zoom's node at this spot, or the nearest one if it's outside the world.
fn deepest_node(x: Int, y: Int) -> Node {
  Node {
    zoom: max_zoom,
    column: x.clamp(0, world_size - 1) / units_per_tile,
    row: y.clamp(0, world_size - 1) / units_per_tile,
  }
}

fn is_ever_on_seam(point: Point) -> Bool {
  any zoom in 0..=max_zoom {
    is_seam(grid.snap(point, zoom).x, zoom) or is_seam(grid.snap(point, zoom).y, zoom)
  }
}

// Whether two tiles meet at this x or y, which is in the zoom's units.
fn is_seam(at: Coordinate, zoom: Zoom) -> Bool {
  at % units_per_tile == 0 and 0 < at < units_per_tile << zoom
}

// The runs of cells, in order, that can be home to something that the tile shows.
pub fn to_search(tile: Tile) -> List<Run> {
  // No cell is searched twice, and every tile searches them in the same order.
  claim are_in_order(result)

  claim every level in 0..=min(tile.zoom + pixel_depth, max_zoom) {
    has_reach(result, tile, level, 0)
  }

  claim has_reach(result, tile, max_zoom, point_tree)
  claim every near: Node {
    if is_near(near, tile) { result.has(seams_in(near)) }
  }

  // A line or a polygon that fits in a cell smaller than a pixel can't be seen.
  deepest_seen = min(tile.zoom + pixel_depth, max_zoom)
  finest = min(tile.zoom + patch_depth(tile.margin), max_zoom)
  patches = runs_at(tile, finest)
  var runs = List<Run>()
  for level in 0..deepest_seen + 1 {
    invariant are_in_order(runs) and every run in runs { run.last < 1 << (2 * level) }
    invariant every above in 0..level { has_reach(runs, tile, above, 0) }

    next = if level < finest { runs_at(tile, level) } else { descendants(patches, level - finest) }
    prove is_cover(next, tile, level) by {
      if level >= finest { descendants_cover(patches, tile, finest, level) }
    }

    runs.append(next)
  }

  proof descendants_cover(patches, tile, finest, max_zoom)
  points = descendants(patches, max_zoom - finest).map(run => run.in_tree(point_tree))
  runs + points + seams_around(tile)
}

// A margin is covered by patches, which are cells this many levels below its tile: 128 or 256 of
// its units wide. Smaller ones would leave out more of the neighbors' shapes, but take more runs.
fn patch_depth(margin: Margin) -> Int {
  if margin <= 128 { 5 } else { 4 }
}

// The cells at one level of the tree that hold the tile's square and its margin, in order.
fn runs_at(tile: Tile, level: Zoom) -> List<Run> {
  claim is_cover(result, tile, level)

  own = node_of(tile)
  if tile.margin == 0 {
    proof overlaps_own_reach(tile, level)
    return [overlapping(own, level)]
  }

  parts = patches_around(tile, level) + [own]
  runs = parts.map(part => overlapping(part, level))
  prove every i in 0..runs.size {
    every j in 0..i { runs[j].last < runs[i].first or runs[i].last < runs[j].first }
  } by {
    overlaps_if_nested(parts[j], parts[i])
  }

  prove every deep: Node {
    if is_reached(deep, tile) { has_cell(runs, ancestor(deep, level)) }
  } by {
    patch = patch_at(deep, level)
    overlaps_if_nested(patch, own)
    prove are_nested(patch, own) or parts.has(patch)
  }

  runs.sorted_by(run => run.first)
}

// The nodes of this zoom that cover the margin and all that can be rounded into it, apart from
// those that overlap the square.
fn patches_around(tile: Tile, zoom: Zoom) -> List<Node> {
  require tile.margin > 0
  claim result.all_distinct(patch => patch)
  claim every patch in result { patch.zoom == zoom and not are_nested(patch, node_of(tile)) }

  claim every deep: Node {
    if is_reached(deep, tile) {
      are_nested(patch_at(deep, zoom), node_of(tile)) or result.has(patch_at(deep, zoom))
    }
  }

  reach = tile.square_in_world().grown_by((tile.margin + 1) * grid.unit_size(tile.zoom))
  (first, last) = (deepest_node(reach.left, reach.top), deepest_node(reach.right, reach.bottom))

  // Without this step, the proof takes a long search.
  prove every deep: Node {
    if is_reached(deep, tile) {
      is_between(patch_at(deep, zoom), patch_at(first, zoom), patch_at(last, zoom))
    }
  } by {
    patch_stays_between(deep, first, last, zoom)
  }

  up = max_zoom - zoom
  nodes_between(zoom, first.column >> up, first.row >> up, last.column >> up, last.row >> up)
    .filter(patch => not are_nested(patch, node_of(tile)))
}

// Whether either node is inside the other.
fn are_nested(a: Node, b: Node) -> Bool {
  (a_up, b_up) = (max(a.zoom - b.zoom, 0), max(b.zoom - a.zoom, 0))
  a.column >> a_up == b.column >> b_up and a.row >> a_up == b.row >> b_up
}

// The cells that are this many levels below those of the runs.
fn descendants(runs: [Run], depth: Zoom) -> List<Run> {
  claim if are_in_order(runs) { are_in_order(result) }
  claim every cell: Size {
    if has_cell(runs, cell >> (2 * depth)) { has_cell(result, cell) }
  }

  count = 1 << (2 * depth)
  runs.map(run => Run { first: run.first * count, last: (run.last + 1) * count - 1 })
}

fn seams_around(tile: Tile) -> List<Run> {
  claim every near: Node {
    if is_near(near, tile) { result.has(seams_in(near)) }
  }

  claim every run in result { run.first >= seam_tree }
  claim are_in_order(result)

  nodes = nodes_between(tile.zoom, tile.column - 1, tile.row - 1, tile.column + 1, tile.row + 1)
  runs = nodes.map(near => seams_in(near))
  prove every i in 0..runs.size {
    every j in 0..i { runs[j].last < runs[i].first or runs[i].last < runs[j].first }
  } by {
    nodes_share_no_cell(nodes[i], nodes[j])
  }

  runs.sorted_by(run => run.first)
}

// The nodes from one corner to the other, both included, where the world has them.
fn nodes_between(zoom: Zoom, left: Int, top: Int, right: Int, bottom: Int) -> List<Node> {
  claim every node: Node {
    result.has(node)
      == (node.zoom == zoom and left <= node.column <= right and top <= node.row <= bottom)
  }

  claim result.all_distinct(node => node)

  var nodes = List<Node>()
  for row in top..bottom + 1 {
    for column in left..right + 1 {
      if Node.of(zoom, column, row) is some(node) { nodes.push(node) }
    }
  }

  nodes
}

fn seams_in(node: Node) -> Run { overlapping(node, max_zoom).in_tree(seam_tree) }

fn Run.in_tree(self, tree: Cell) -> Run { Run { first: tree + @first, last: tree + @last } }

// The node's ancestor or its descendants at one level of the tree.
fn overlapping(node: Node, level: Zoom) -> Run {
  claim 1 << (2 * level) <= result.first <= result.last < 2 << (2 * level)

  cell = cell_of(node)
  if level <= node.zoom {
    above = cell >> (2 * (node.zoom - level))
    return Run { first: above, last: above }
  }

  count = 1 << (2 * (level - node.zoom))
  Run { first: cell * count, last: (cell + 1) * count - 1 }
}

expect home(Bounds { left: 1, top: 1, right: 3855, bottom: 3855 }) == 1 << 40
expect home(Bounds { left: 1, top: 1, right: 3856, bottom: 3855 }) == 1 << 38
expect home(Bounds { left: 1, top: 1, right: 4096, bottom: 4095 }) == 1 << 38
expect overlapping(Node { zoom: 1, column: 1, row: 0 }, 2) == Run { first: 20, last: 23 }
expect units_per_tile >> pixel_depth == grid.units_per_pixel
