// Well-known text (WKT), with whole-number coordinates.
import scan { Scanner }
import ./geometry { Coordinate, Drawing, Geometry, Point }
import ./refusal { Refusal }

pub const max_points = 100_000  // in one shape

const letters = ascii_set_where(c => c.is_letter())
const number_characters = ascii_set("-0123456789")

// ## Reading

pub fn parse(text: Str) -> Geometry fails Refusal {
  var input = scan.new(text), room = max_points
  geometry: Geometry = match input.eat_word(letters) {
    "POINT" => {
      [point] = parse_points(edit input, edit room) else fail Refusal.bad_syntax
      :point(point)
    }
    "LINESTRING" => {
      points = parse_points(edit input, edit room)
      if points.size < 2 { fail Refusal.too_few_points }
      :line(points)
    }
    "POLYGON" => :polygon(parse_rings(edit input, edit room))
    else => fail Refusal.bad_syntax
  }

  if input.skip_to_token() is not none { fail Refusal.bad_syntax }
  geometry
}

fn parse_rings(edit input: Scanner, edit room: Int) -> List<List<Point>> {
  var rings = List<List<Point>>()
  parse_list(edit input, (edit item) => {
    ring = parse_points(edit item, edit room)
    if ring.size < 4 { fail Refusal.too_few_points }
    if ring.first() != ring.last() { fail Refusal.open_ring }
    rings.push(ring)
  })

  rings
}

// `room` is how many more points the shape may have.
fn parse_points(edit input: Scanner, edit room: Int) -> List<Point> {
  var points = List<Point>()
  parse_list(edit input, (edit item) => {
    if room == 0 { fail Refusal.too_many_points }
    room -= 1
    points.push(Point { x: parse_coordinate(edit item), y: parse_coordinate(edit item) })
  })

  points
}

// Reads one or more items, between parentheses and separated by commas.
fn parse_list(edit input: Scanner, parse_item: fn(edit Scanner) fails Refusal) {
  if not input.eat_token("(") { fail Refusal.bad_syntax }
  loop {
    parse_item(edit input)
    if input.eat_token(")") { return }
    if not input.eat_token(",") { fail Refusal.bad_syntax }
  }
}

fn parse_coordinate(edit input: Scanner) -> Coordinate {
  number = input.eat_word(number_characters).to_int() else fail Refusal.bad_syntax
  Coordinate.of(number) else fail Refusal.out_of_range
}

// ## Writing

// Coordinates are written relative to `origin`.
pub fn write(edit out: Text, drawing: Drawing, origin: Point) {
  match drawing {
    :point(point) => {
      out.add("POINT ")
      write_points(edit out, [point], origin)
    }
    :lines(paths) => {
      out.add("MULTILINESTRING ")
      write_paths(edit out, paths, origin)
    }
    :polygon(rings) => {
      out.add("POLYGON ")
      write_paths(edit out, rings, origin)
    }
  }
}

fn write_paths(edit out: Text, paths: [List<Point>], origin: Point) {
  out.push('(')
  for i, points in paths {
    if i > 0 { out.push(',') }
    write_points(edit out, points, origin)
  }

  out.push(')')
}

fn write_points(edit out: Text, points: [Point], origin: Point) {
  out.push('(')
  for i, point in points {
    if i > 0 { out.push(',') }
    out.add("{point.x - origin.x} {point.y - origin.y}")
  }

  out.push(')')
}
