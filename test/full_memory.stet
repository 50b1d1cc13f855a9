// Checks that the built server still serves a map that fills its memory.
import net
import settings
import sockets { Sockets }
import tasks
import ./harness { Client, scribble, with_server }

// Puts a shape of the largest size and then copies of `shape`, and returns how many fitted.
fn fill_memory(port: net.Port, shape: Str) -> Int {
  var editor = Client(port), count = 1
  editor.ask("PUT s0 POLYGON ({scribble(100_000)})", "OK added")
  while editor.put("s{count}", shape) { count += 1 }
  count
}

fn check_scribbles_are_served(port: net.Port, count: Int) {
  var viewer = Client(port)
  tile = viewer.tile(1, "6 30 30")
  if tile.count("\n") != count { panic("a tile has {tile.count("\n")} of {count} shapes") }
}

fn check_deleting_makes_room(port: net.Port, count: Int) {
  var editor = Client(port), added = 0
  shape = "LINESTRING {scribble(100_000)}"

  // A restart may have freed a little memory.
  while editor.put("extra{added}", shape) { added += 1 }
  editor.send("PUT last {shape}\n" + List.filled_by(count / 2, i => "DELETE s{i}\n").join(""))
  if editor.read_until("", 1 + count / 2).answers[1..].any(line => line != "OK deleted") {
    panic("a DELETE was refused beside a PUT")
  }

  // The store may keep the deleted shapes while it rewrites its log.
  for _ in 0..300 {
    if editor.put("last", shape) { return }
    _ = tasks.sleep(100ms)
  }

  panic("deleting shapes made no room")
}

// Whatever the server confirms, it can serve, after a restart too.
fn check_full_memory(port: net.Port) {
  for points in [100_000, 5000] {
    var count = 0
    with_server(port, "crowded-{points}", "256M", () => {
      count = fill_memory(port, "LINESTRING {scribble(points)}")
      if count * points < 5_000_000 { panic("only {count} shapes of {points} points fitted") }
      check_scribbles_are_served(port, count)
    })

    with_server(port, "crowded-{points}", "256M", () => {
      check_scribbles_are_served(port, count)
      check_deleting_makes_room(port, count)
    })
  }
}

// Each waiting tile keeps its own version of a shape that is often replaced.
fn check_slow_viewer_spares_others(port: net.Port) {
  var editor = Client(port), slow = Client(port), id = 0
  _ = Sockets.set_option(slow.socket, :receive_buffer, :number(64 << 10))
  shape = "LINESTRING {scribble(100_000)}"
  while editor.put("line", shape) {
    id += 1
    slow.send("TILE {id} 0 0 0\n")
    _ = slow.read_until("OK")
  }

  check_scribbles_are_served(port, 1)
}

fn main() {
  port = settings.port("PORT") else panic("PORT isn't set")
  check_full_memory(port)
  with_server(port, "replaced", "256M", () => check_slow_viewer_spares_others(port))
}
