// Checks on the built server that a margin adds little to the time that a screen of tiles takes.
import net
import random
import settings
import ./harness { Client, Put, with_server }

// The city covers four by four tiles of zoom 14, from this column and row.
const city_corner = 4711
const tile_size = 1 << 18

fn city() -> List<Put> {
  var rng = random.new(1)
  List.filled_by(100_000, i => {
    x = city_corner * tile_size + rng.below(4 * tile_size)
    y = city_corner * tile_size + rng.below(4 * tile_size)
    shape = match i % 3 {
      0 => "POINT ({x} {y})"
      1 => "LINESTRING ({x} {y},{x + 2000} {y + 500})"
      else => "POLYGON (({x} {y},{x + 900} {y},{x + 900} {y + 900},{x} {y}))"
    }

    Put { name: "s{i}", shape }
  })
}

fn time_for_screen(port: net.Port, corner: Int, margin: Int) -> Duration {
  var viewer = Client(port)
  requests =
    List.filled_by(16, i => "TILE {i + 1} 14 {corner + i % 4} {corner + i / 4} MARGIN {margin}\n")
  began = Clock.monotonic()
  viewer.send(requests.join(""))
  _ = viewer.read_until("DONE", 16)
  Clock.monotonic() - began
}

// Each time is the best of many tries, since other work on the machine can only add to it.
fn check_margin_is_cheap(port: net.Port, corner: Int) {
  var usual = forever, slowed = forever
  for _ in 0..10 {
    usual = min(usual, time_for_screen(port, corner, 0))
    slowed = min(slowed, time_for_screen(port, corner, 64))
  }

  if slowed > usual * 5 / 2 { panic("a margin made a screen take {slowed}, not {usual}") }
}

fn main() {
  port = settings.port("PORT") else panic("PORT isn't set")
  with_server(port, "city", "2G", () => {
    var editor = Client(port)
    editor.put_all(city())
    for i in 0..50 { editor.ask("LAYER empty{i} 1 0 20", "OK added") }
    check_margin_is_cheap(port, city_corner)

    // This screen is out of town.
    check_margin_is_cheap(port, 100)
  })
}
