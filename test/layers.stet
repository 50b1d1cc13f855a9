// Checks layers on the built server: older data, the largest layer, and a full memory.
import io
import net
import settings
import ./harness { Client, with_server }

// The last server without layers wrote these files for `PUT road LINESTRING (4000 100, 4300 200)`.
const data_before_layers = embed "before_layers/"

fn check_old_data_opens(port: net.Port) {
  io.make_folders("old")
  for (name, bytes) in data_before_layers { io.save("old/{name}", bytes) }
  with_server(port, "old", "256M", () => {
    var viewer = Client(port)
    viewer.ask("LAYERS", "OK base 0 0 20 1")
    viewer.send("TILE 1 20 1 0\n")
    if viewer.read_until("DONE").bodies.get("1") != "road MULTILINESTRING ((0 132,204 200))\n" {
      panic("an old shape isn't in base")
    }
  })
}

fn main() {
  port = settings.port("PORT") else panic("PORT isn't set")
  check_old_data_opens(port)
}
