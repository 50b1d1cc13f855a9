// What the viewer's screen shows, and how much that makes each tile matter.
import ./geometry { world_size }
import ./grid { Tile, Zoom }

// In the world's units. A screen can reach past the world, as any does at zoom 0.
pub type ScreenEdge = Int where -256 * world_size <= it <= 256 * world_size

pub data Viewport {
  zoom: Zoom,
  left: ScreenEdge,
  top: ScreenEdge,
  right: ScreenEdge,
  bottom: ScreenEdge,
} where left < right and top < bottom

pub fn Viewport.of(zoom: Int, left: Int, top: Int, right: Int, bottom: Int) -> Viewport? {
  if left >= right or top >= bottom { return none }
  Viewport {
    zoom: try Zoom.of(zoom),
    left: try ScreenEdge.of(left),
    top: try ScreenEdge.of(top),
    right: try ScreenEdge.of(right),
    bottom: try ScreenEdge.of(bottom),
  }
}

// A tile that only touches the screen's edge isn't shown, and nor is one of another zoom.
pub fn Viewport.shows(self, tile: Tile) -> Bool {
  square = tile.square_in_world()
  tile.zoom == @zoom
    and square.left < @right
    and @left < square.right
    and square.top < @bottom
    and @top < square.bottom
}

// Grows with the distance from the screen's center to the tile's. It's twice that, squared, which
// is a whole number.
pub fn Viewport.remoteness(self, tile: Tile) -> i128 {
  square = tile.square_in_world()
  across = i128(square.left + square.right - @left - @right)
  down = i128(square.top + square.bottom - @top - @bottom)
  across * across + down * down
}
