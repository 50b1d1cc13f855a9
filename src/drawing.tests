// Short ways for tests to write coordinates.
import ./geometry { Bounds, Point }

pub fn path(pairs: [(Int, Int)]) -> List<Point> { pairs.map(((x, y)) => Point { x, y }) }

pub fn square_at(left: Int, top: Int, size: Int) -> Bounds {
  Bounds { left, top, right: left + size, bottom: top + size }
}
