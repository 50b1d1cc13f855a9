type Edge = Int where -3 <= it <= 12
type Length = Int where 1 <= it <= 9

test "a screen shows just the tiles that its units fall in" (
  left: Edge,
  top: Edge,
  width: Length,
  height: Length,
) {
  // At zoom 2, each step here is half of a tile.
  step = world_size / 8
  screen = Viewport.of(2, left * step, top * step, (left + width) * step, (top + height) * step)
    else panic("a bad screen")
  var covered = Set<(Int, Int)>()
  for x in left..left + width {
    for y in top..top + height { covered.add((x.floor_div(2), y.floor_div(2))) }
  }

  for column in 0..4 {
    for row in 0..4 {
      expect screen.shows(Tile { zoom: 2, column, row }) == covered.has((column, row))
    }
  }
}

test "tiles are more remote the farther they are from the center, in any direction" {
  screen = Viewport { zoom: 20, left: 4096, top: 8192, right: 6 * 4096, bottom: 7 * 4096 }
  rings: List<List<(Int, Int)>> = [
    [(3, 4)],
    [(2, 4), (4, 4), (3, 3), (3, 5)],
    [(2, 3), (4, 5)],
    [(1, 4), (3, 6)],
  ]
  var previous: i128 = -1
  for ring in rings {
    values = ring.map(((column, row)) => screen.remoteness(Tile { zoom: 20, column, row }))
    expect values.all(value => value == values[0]) and values[0] > previous
    previous = values[0]
  }
}
