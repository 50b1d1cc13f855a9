// Checks on the built server that a client's own tiles don't spoil its reload of a crowded map.
import net
import random
import settings
import ./harness { Client, names_in, random_puts, with_server }

// The tile is requested either just before the DROP, or just after it.
pub data Reload { tile: Text, is_tile_first: Bool = true, points_per_shape: Int = 1 }

// Puts up to `most` shapes, and then sends the tile's request, a DROP and `count` PUTs together.
pub fn check_reload(port: net.Port, reload: Reload, most: Int, count: Int) {
  var client = Client(port), rng = random.new(1)
  dropped = client.fill(edit rng, most, points: reload.points_per_shape)
  var steps: List<(Text, Text)> = [
    ("TILE 1 {reload.tile}\n", "OK"),
    ("DROP base\n", "OK dropped {dropped.size}"),
  ]
  if not reload.is_tile_first { steps.reverse() }
  puts = random_puts(edit rng, count, points: reload.points_per_shape)
  steps.append(puts.map(put => (put.request(), "OK added")))

  client.send(steps.map(step => step.0).join(""))
  var seen = client.read_answers(steps.size)
  if seen.replies() != steps.map(step => step.1) {
    panic("{seen.answers.count(line => line.starts_with("ERR"))} were refused in {reload}")
  }

  seen.add(client.read_until("DONE", 1 - seen.done()))
  is_whole_map = reload.is_tile_first and reload.tile == "0 0 0"
  if is_whole_map and names_in(seen.tile(1)) != dropped.sorted() {
    panic("the tile isn't of the old map")
  }

  client.ask("LAYERS", "OK base 0 0 20 {count}")
}

fn main() {
  port = settings.port("PORT") else panic("PORT isn't set")
  var round = 0

  // Large shapes are swept at once, and then only the tile keeps them.
  for (points_per_shape, most, count) in [(1, 140_000, 10_000), (2000, 750, 400)] {
    for (tile, is_tile_first) in [("20 0 0", true), ("0 0 0", true), ("20 0 0", false)] {
      round += 1
      with_server(port, "map-{round}", "64M", () => {
        check_reload(port, Reload { tile, is_tile_first, points_per_shape }, most, count)
      })
    }
  }
}
