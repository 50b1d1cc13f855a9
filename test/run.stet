// Checks the built server for what a simulation can't show: real sockets, and the largest sizes.
// It runs in an empty folder, with the program's path in PROGRAM and a free port in PORT.
import net
import random
import settings
import sockets { Sockets }
import tasks
import ./harness { Client, Put, random_point, scribble, with_server }

// A simulated client can't close only its sending side.
fn check_cut_off_request_is_not_run(port: net.Port) {
  var editor = Client(port)
  editor.ask("PUT pin POINT (1 2)", "OK added")
  var other = Client(port)
  other.send("DROP base")
  Net.shutdown(other.socket)
  if not other.is_closed_in_silence() { panic("a request with no newline was answered") }
  editor.ask("LAYERS", "OK base 0 0 20 1")
}

fn put_largest_shapes(port: net.Port) {
  var editor = Client(port)
  editor.ask("PUT line LINESTRING {scribble(100_000)}", "OK added")
  editor.ask("PUT area POLYGON ({scribble(100_000)})", "OK added")
  editor.ask("PUT over LINESTRING {scribble(100_001)}", "ERR too_many_points")
}

// A notice mustn't wait behind megabytes in the system's buffers.
fn check_notice_is_prompt(port: net.Port) {
  var viewer = Client(port)
  _ = Sockets.set_option(viewer.socket, :receive_buffer, :number(64 << 10))
  viewer.send(List.filled_by(1025, i => "TILE {i + 1} 1 {i % 2} 0\n").join(""))
  _ = tasks.sleep(2s)
  viewer.send("VIEW 1 0 4294967295 1 4294967296\n")
  received = viewer.read_until("CANCELED", 1024)
  if not received.answers.has("ERR too_many_tiles") { panic("too many tiles were accepted") }
  if received.size > 250_000 {
    panic("{received.size} bytes came before the notice took effect")
  }
}

// How long four large tiles take, if `backlog` is sent after their requests. It's the best of
// three tries, since other work on the machine can only add to it.
fn time_for_tiles(port: net.Port, backlog: Str) -> Duration {
  var best = forever
  for _ in 0..3 {
    var viewer = Client(port)
    viewer.send(List.filled_by(4, i => "TILE {i + 1} 0 0 0\n").join("") + backlog)
    began = Clock.monotonic()
    _ = viewer.read_until("DONE", 4)
    best = min(best, Clock.monotonic() - began)
  }

  best
}

// A frame should cost the same whatever else its connection has waiting.
fn check_backlog_spares_tiles(port: net.Port) {
  usual = time_for_tiles(port, "")
  full_line = List.filled_by(1020, i => "TILE {i + 5} 0 0 0\n").join("")
  for tiles in ["", full_line] {
    for points in [0, 10_000, 1_000_000] {
      slowed = time_for_tiles(port, tiles + "PUT slow LINESTRING (" + "1 2,".repeat(points))
      if slowed > usual * 5 {
        panic("tiles took {slowed}, not {usual}, with {tiles.count("\n")} more and {points} points")
      }
    }
  }
}

// Each viewer closes its sending side after its request, as a shell pipeline does.
fn check_many_viewers(port: net.Port) {
  tiles = tasks.map_index(50, _ => {
    var viewer = Client(port)
    viewer.send("TILE 1 4 7 7\n")
    Net.shutdown(viewer.socket)
    viewer.finish_tile(1)
  })

  if tiles[0].lines().size != 2 or tiles.any(tile => tile != tiles[0]) { panic("wrong tiles") }
}

fn check_widest_margin(port: net.Port) {
  var viewer = Client(port)
  tile = viewer.tile(1, "2 1 1 MARGIN 512")
  if tile.lines().size != 2 { panic("a margin lost or repeated a shape") }
  for line in tile.lines() {
    numbers = line.split_in(ascii_set("(), ")).filter_map(word => word.to_int())
    if numbers.min() != -512 or numbers.max() != 4608 { panic("a shape is cut in the wrong place") }
  }
}

fn check_full_map(port: net.Port) {
  var editor = Client(port), rng = random.new(2)
  editor.ask("DELETE line", "OK deleted")
  editor.ask("DELETE area", "OK deleted")
  editor.put_all(List.filled_by(1_000_000, i => Put {
    name: "p{i}",
    shape: random_point(edit rng),
  }))

  editor.ask("PUT extra POINT (0 0)", "ERR map_full")
  editor.ask("PUT p0 POINT (0 0)", "OK replaced")
  world = editor.tile(1, "0 0 0")
  if world.count("\n") != 1_000_000 { panic("the world's tile doesn't have every point") }
  if editor.tile(2, "0 0 0 MARGIN 512") != world { panic("a margin changed the world") }
}

// Puts a shape of the largest size and then copies of `shape`, and returns how many fitted.
fn fill_memory(port: net.Port, shape: Str) -> Int {
  var editor = Client(port), count = 1
  editor.ask("PUT s0 POLYGON ({scribble(100_000)})", "OK added")
  while editor.put("s{count}", shape) { count += 1 }
  count
}

fn check_scribbles_are_served(port: net.Port, count: Int) {
  var viewer = Client(port)
  tile = viewer.tile(1, "6 30 30")
  if tile.count("\n") != count { panic("a tile has {tile.count("\n")} of {count} shapes") }
}

fn check_deleting_makes_room(port: net.Port, count: Int) {
  var editor = Client(port), added = 0
  shape = "LINESTRING {scribble(100_000)}"

  // A restart may have freed a little memory.
  while editor.put("extra{added}", shape) { added += 1 }
  editor.send("PUT last {shape}\n" + List.filled_by(count / 2, i => "DELETE s{i}\n").join(""))
  if editor.read_until("", 1 + count / 2).answers[1..].any(line => line != "OK deleted") {
    panic("a DELETE was refused beside a PUT")
  }

  // The store may keep the deleted shapes while it rewrites its log.
  for _ in 0..300 {
    if editor.put("last", shape) { return }
    _ = tasks.sleep(100ms)
  }

  panic("deleting shapes made no room")
}

// Whatever the server confirms, it can serve, after a restart too.
fn check_full_memory(port: net.Port) {
  for points in [100_000, 5000] {
    var count = 0
    with_server(port, "crowded-{points}", "256M", () => {
      count = fill_memory(port, "LINESTRING {scribble(points)}")
      if count * points < 5_000_000 { panic("only {count} shapes of {points} points fitted") }
      check_scribbles_are_served(port, count)
    })

    with_server(port, "crowded-{points}", "256M", () => {
      check_scribbles_are_served(port, count)
      check_deleting_makes_room(port, count)
    })
  }
}

// Each waiting tile keeps its own version of a shape that is often replaced.
fn check_slow_viewer_spares_others(port: net.Port) {
  var editor = Client(port), slow = Client(port), id = 0
  _ = Sockets.set_option(slow.socket, :receive_buffer, :number(64 << 10))
  shape = "LINESTRING {scribble(100_000)}"
  while editor.put("line", shape) {
    id += 1
    slow.send("TILE {id} 0 0 0\n")
    _ = slow.read_until("OK")
  }

  check_scribbles_are_served(port, 1)
}

fn main() {
  port = settings.port("PORT") else panic("PORT isn't set")
  with_server(port, "cut-off", "256M", () => check_cut_off_request_is_not_run(port))
  with_server(port, "data", "2G", () => {
    put_largest_shapes(port)
    check_notice_is_prompt(port)
    check_backlog_spares_tiles(port)
    check_many_viewers(port)
    check_widest_margin(port)
    check_full_map(port)
  })

  check_full_memory(port)
  with_server(port, "replaced", "256M", () => check_slow_viewer_spares_others(port))
}
