// Checks that the built server opens older servers' folders, and paints them in today's order.
import io
import net
import settings
import ./harness { Client, with_server }

// The last server without layers wrote these files for `PUT road LINESTRING (4000 100, 4300 200)`.
const data_before_layers = embed "before_layers/"

fn check_old_data_opens(port: net.Port) {
  io.make_folders("old")
  for (name, bytes) in data_before_layers { io.save("old/{name}", bytes) }
  with_server(port, "old", "256M", () => {
    var viewer = Client(port)
    viewer.ask("LAYERS", "OK base 0 0 20 1")
    if viewer.tile(1, "20 1 0") != "road MULTILINESTRING ((0 132,204 200))\n" {
      panic("an old shape isn't in base")
    }
  })
}

// The server that wrote these painted a hut first, then the lane around it, and then their park.
const data_before_nesting = embed "before_nesting/"

fn check_old_data_is_reordered(port: net.Port) {
  io.make_folders("park")
  for (name, bytes) in data_before_nesting { io.save("park/{name}", bytes) }
  with_server(port, "park", "256M", () => {
    var viewer = Client(port)
    names = viewer.tile(1, "19 0 0").lines().map(line => line.cut(' ').0).join(" ")
    if names != "park lane hut ant" { panic("an old map is painted as {names}") }
  })
}

fn main() {
  port = settings.port("PORT") else panic("PORT isn't set")
  check_old_data_opens(port)
  check_old_data_is_reordered(port)
}
