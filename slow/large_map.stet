// Reloads a map of 600,000 points in 256 MB, and deletes from it. It's too slow for the gate, so
// run it in an empty folder, with the built program's path in PROGRAM and a free port in PORT.
import settings
import ../test/deletes { check_deletes_beside_viewer, check_deletes_when_full }
import ../test/harness { with_server }
import ../test/reloads { check_reload, Reload }

fn main() {
  port = settings.port("PORT") else panic("PORT isn't set")
  for tile in ["20 0 0", "0 0 0"] {
    with_server(port, "reloaded-{tile}", "256M", () => {
      check_reload(port, Reload { tile }, 600_000, 40_000)
    })
  }

  with_server(port, "viewed", "256M", () => check_deletes_beside_viewer(port, 600_000, 100_000))
  with_server(port, "full", "256M", () => check_deletes_when_full(port, 100_000))
}
