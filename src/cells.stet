// A quadtree, flattened into numbers so that a sorted index can hold it.
//
// A cell is a tile's number. The whole world is 1, and the four quarters of cell n are 4n to
// 4n + 3. So a cell's descendants at any one zoom have consecutive numbers.
import ./geometry { Bounds, world_size }
import ./grid { max_zoom, Tile, units_per_tile, Zoom }

pub type Cell = Int
pub data Run { first: Cell, last: Cell }

// A cell that is this many levels below a tile is one of its pixels.
const pixel_depth = 9

// Points are seen at every zoom, so they have a tree of their own, whose numbers start here.
const point_tree = 4 << (2 * max_zoom)

fn cell_of(tile: Tile) -> Cell {
  var cell = 1
  for bit in reverse 0..tile.zoom {
    cell = 4 * cell + 2 * ((tile.row >> bit) & 1) + ((tile.column >> bit) & 1)
  }

  cell
}

// Where a shape is filed: the smallest cell that holds every tile that its bounds touch.
pub fn home(bounds: Bounds) -> Cell {
  // What lies on a tile's edge also touches the tile on the other side, unless the world ends
  // there.
  var first = deepest_cell(max(bounds.left - 1, 0), max(bounds.top - 1, 0))
  var last = deepest_cell(min(bounds.right, world_size - 1), min(bounds.bottom, world_size - 1))
  while first != last { (first, last) = (first / 4, last / 4) }
  is_point = bounds.left == bounds.right and bounds.top == bounds.bottom
  if is_point { point_tree + first } else { first }
}

fn deepest_cell(x: Int, y: Int) -> Cell {
  cell_of(Tile { zoom: max_zoom, column: x / units_per_tile, row: y / units_per_tile })
}

// The runs of cells, in order, that can be home to something that the tile shows.
pub fn to_search(tile: Tile) -> List<Run> {
  // A line or a polygon that fits in a cell smaller than a pixel can't be seen.
  deepest_seen = min(tile.zoom + pixel_depth, max_zoom)
  paths = List.filled_by(deepest_seen + 1, level => overlapping(tile, level))
  points = List.filled_by(max_zoom + 1, level => {
    Run { first, last } = overlapping(tile, level)
    Run { first: point_tree + first, last: point_tree + last }
  })

  paths + points
}

// The tile's ancestor or its descendants at one level of the tree.
fn overlapping(tile: Tile, level: Zoom) -> Run {
  cell = cell_of(tile)
  if level <= tile.zoom {
    ancestor = cell >> (2 * (tile.zoom - level))
    return Run { first: ancestor, last: ancestor }
  }

  count = 1 << (2 * (level - tile.zoom))
  Run { first: cell * count, last: (cell + 1) * count - 1 }
}

expect home(Bounds { left: 1, top: 1, right: 4095, bottom: 4095 }) == 1 << 40
expect home(Bounds { left: 1, top: 1, right: 4096, bottom: 4095 }) == 1 << 38
expect overlapping(Tile { zoom: 1, column: 1, row: 0 }, 2) == Run { first: 20, last: 23 }
expect units_per_tile >> pixel_depth == grid.units_per_pixel
