expect parse("POINT (0 4294967296)") == :point(Point { x: 0, y: 1 << 32 })
expect parse(" LINESTRING( 1 2,3  4 ) ") == :line([Point { x: 1, y: 2 }, Point { x: 3, y: 4 }])
expect parse("POLYGON ((0 0,9 0,0 9,0 0), (1 1,2 1,1 2,1 1))") is :polygon([_, _])

expect parse("POINT (-1 0)") fails :out_of_range
expect parse("POINT (0 4294967297)") fails :out_of_range
expect parse("LINESTRING (1 2)") fails :too_few_points
expect parse("POLYGON ((0 0,9 0,0 0))") fails :too_few_points
expect parse("POLYGON ((0 0,9 0,9 9,0 9))") fails :open_ring

test "text that isn't a shape is refused" {
  text = each(
    "",
    "POINT ()",
    "POINT (1)",
    "POINT (1.5 2)",
    "POINT (1 2,3 4)",
    "POINT (1 2) x",
    "LINESTRING (1 2,3 4",
    "LINESTRING (1 2,3 4,)",
    "POLYGON ()",
    "CIRCLE (1 2)",
  )
  expect parse(text) fails :bad_syntax
}

test "the limit on points counts all of a shape's rings" {
  ring = "(0 0{",0 0".repeat(max_points / 2 - 1)})"
  expect parse("POLYGON ({ring},{ring})") is :polygon(_)
  expect parse("POLYGON ({ring},{ring},(0 0,0 0,0 0,0 0))") fails :too_many_points
}
