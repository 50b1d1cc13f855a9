// How each zoom divides the world into tiles, and each tile into units.
import ./geometry { Bounds, Coordinate, Point }

// At the deepest zoom, a tile's unit is the world's.
pub const max_zoom = 20
pub const units_per_tile = 4096
pub const units_per_pixel = 8  // A tile is meant to be drawn 512 pixels wide.

pub type Zoom = Int where 0 <= it <= max_zoom

// How many of its units a tile shows beyond each side of its square.
pub type Margin = Int where 0 <= it <= 512

pub data Tile { zoom: Zoom, column: Coordinate, row: Coordinate, margin: Margin = 0 }
  where column < 1 << zoom and row < 1 << zoom

pub fn Tile.of(zoom: Int, column: Int, row: Int) -> Tile? {
  count = 1 << try Zoom.of(zoom)
  if 0 <= column < count and 0 <= row < count { Tile { zoom, column, row } } else { none }
}

// The size of one of this zoom's units, in the world's.
pub fn unit_size(zoom: Zoom) -> Int { 1 << (max_zoom - zoom) }

pub fn pixel_size(zoom: Zoom) -> Int { units_per_pixel * unit_size(zoom) }

// Converts a point of the world to this zoom's units, counted from the world's corner.
pub fn snap(point: Point, zoom: Zoom) -> Point {
  spec size = unit_size(zoom)
  claim -size < 2 * (result.x * size - point.x) <= size
  claim -size < 2 * (result.y * size - point.y) <= size

  unit = unit_size(zoom)
  Point { x: (point.x + unit / 2) / unit, y: (point.y + unit / 2) / unit }
}

pub fn snap_bounds(bounds: Bounds, zoom: Zoom) -> Bounds {
  claim every point: Point {
    if bounds.has(point) { result.has(snap(point, zoom)) }
  }

  first = snap(Point { x: bounds.left, y: bounds.top }, zoom)
  last = snap(Point { x: bounds.right, y: bounds.bottom }, zoom)
  Bounds { left: first.x, top: first.y, right: last.x, bottom: last.y }
}

// The tile's square in its zoom's units.
pub fn Tile.square(self) -> Bounds { @square_of_size(units_per_tile) }

pub fn Tile.square_in_world(self) -> Bounds { @square_of_size(units_per_tile * unit_size(@zoom)) }

fn Tile.square_of_size(self, size: Int) -> Bounds {
  (left, top) = (@column * size, @row * size)
  Bounds { left, top, right: left + size, bottom: top + size }
}

// The square with its margin, in its zoom's units.
pub fn Tile.area(self) -> Bounds { @square().grown_by(@margin) }

// Whether a shape with these bounds is large enough to see, and reaches the tile. The bounds are
// rounded as the shape's points are, so that what is rounded onto an edge reaches both its tiles.
pub fn Tile.can_show(self, bounds: Bounds) -> Bool {
  (bounds.extent() == 0 or bounds.extent() >= pixel_size(@zoom))
    and @area().touches(snap_bounds(bounds, @zoom))
}

// The other claims are stated in these sizes, so this ties them to the numbers in README.md.
pub proof fn sizes_are_as_described(tile: Tile) {
  spec size = 1 << (32 - tile.zoom)
  claim 4096 * unit_size(tile.zoom) == size == 512 * pixel_size(tile.zoom)
  claim is_square_of(tile.square(), tile, 4096), is_square_of(tile.square_in_world(), tile, size)
  claim every point: Point {
    (x, y) = (point.x - 4096 * tile.column, point.y - 4096 * tile.row)
    tile.area().has(point) == (-tile.margin <= min(x, y) and max(x, y) <= 4096 + tile.margin)
  }
}

spec fn is_square_of(square: Bounds, tile: Tile, size: Int) -> Bool {
  square.left == tile.column * size == square.right - size
    and square.top == tile.row * size == square.bottom - size
}

expect snap(Point { x: 5, y: 6 }, 18) == Point { x: 1, y: 2 }

expect Tile { zoom: 1, column: 1, row: 0 }.square_in_world()
  == Bounds { left: 1 << 31, top: 0, right: 1 << 32, bottom: 1 << 31 }
