// A shape as it's kept, ready to be drawn in any tile.
part tile_rules

import ./clip
import ./geometry { Bounds, Drawing, Geometry, Point }
import ./grid { Tile }
import ./simplify { RankedPath }
import ./wkt

pub type Form = point(Point) | line(RankedPath) | polygon(List<RankedPath>)
pub data Shape { bounds: Bounds, form: Form }

pub fn Shape.new(given: Geometry) -> Shape {
  claim result.is_made_from(given)

  match given {
    :point(point) => Shape { bounds: Bounds.around([point]), form: :point(point) }
    :line(points) => Shape { bounds: Bounds.around(points), form: :line(RankedPath(points)) }
    :polygon(rings) => Shape {
      bounds: Bounds.around(rings[0]),
      form: :polygon(rings.map(ring => RankedPath(ring))),
    }
  }
}

pub fn Shape.point_count(self) -> Int {
  match @form {
    :point(_) => 1
    :line(path) => path.vertices.size
    :polygon(paths) => paths.sum(path => path.vertices.size)
  }
}

// The shape's line in a tile's text. It's empty if the tile shows none of the shape.
pub fn Shape.line_in(self, tile: Tile, name: Str) -> Text {
  drawing = @drawing_in(tile) else return ""
  square = tile.square()
  var line = "{name} "
  wkt.write(edit line, drawing, Point { x: square.left, y: square.top })
  line + "\n"
}

fn Shape.drawing_in(self, tile: Tile) -> Drawing? {
  // **A tile has nothing beyond its margin.**
  claim if result is some(drawing) and @has_own_point() { is_inside(drawing, tile.area()) }

  // Every tile of a zoom cuts the same simplified line. Judging its bounds first changes nothing.
  claim if @form is :line(path) and path.fits(@bounds) {
    every point: Point {
      line_has(result, point)
        == clip.belongs_in_line(point, path.at_zoom(tile.zoom), tile.square(), tile.area())
    }
  } by {
    if @form is :line(path) { bounds_hide_no_line(path, @bounds, tile) }
  }

  // A tile fills the spots that the simplified polygon does.
  claim if @form is :polygon(paths) and paths.first() is some(outline) and outline.fits(@bounds) {
    rings = paths.map(path => path.at_zoom(tile.zoom))
    every spot: Point {
      if clip.is_interior(spot, tile.area()) and clip.is_clear_cut(rings, spot) {
        polygon_fills(result, spot) == clip.fills(rings, spot)
      }
    }
  } by {
    if @form is :polygon(paths) { bounds_hide_no_area(paths[0], @bounds, tile) }
  }

  if not tile.can_show(@bounds) { return none }
  match @form {
    :point(point) => :point(grid.snap(point, tile.zoom))
    :line(path) => {
      paths = clip.line(path.at_zoom(tile.zoom), tile.square(), tile.area())
      if paths.is_empty() { none } else { :lines(paths) }
    }
    :polygon(paths) => {
      rings = clip.polygon(paths.map(path => path.at_zoom(tile.zoom)), tile.area())
      if rings.is_empty() { none } else { :polygon(rings) }
    }
  }
}
