// Checks that the built server copes with the largest shapes, the longest backlogs, many viewers at
// once and a full map.
import net
import random
import settings
import sockets { Sockets }
import tasks
import ./harness { Client, Put, random_point, scribble, with_server }

fn put_largest_shapes(port: net.Port) {
  var editor = Client(port)
  editor.ask("PUT line LINESTRING {scribble(100_000)}", "OK added")
  editor.ask("PUT area POLYGON ({scribble(100_000)})", "OK added")
  editor.ask("PUT over LINESTRING {scribble(100_001)}", "ERR too_many_points")
}

// A notice mustn't wait behind megabytes in the system's buffers.
fn check_notice_is_prompt(port: net.Port) {
  var viewer = Client(port)
  _ = Sockets.set_option(viewer.socket, :receive_buffer, :number(64 << 10))
  viewer.send(List.filled_by(1025, i => "TILE {i + 1} 1 {i % 2} 0\n").join(""))
  _ = tasks.sleep(2s)
  viewer.send("VIEW 1 0 4294967295 1 4294967296\n")
  received = viewer.read_until("CANCELED", 1024)
  if not received.answers.has("ERR too_many_tiles") { panic("too many tiles were accepted") }
  if received.size > 250_000 {
    panic("{received.size} bytes came before the notice took effect")
  }
}

// How long four large tiles take, if `backlog` is sent after their requests. It's the best of
// three tries, since other work on the machine can only add to it.
fn time_for_tiles(port: net.Port, backlog: Str) -> Duration {
  var best = forever
  for _ in 0..3 {
    var viewer = Client(port)
    viewer.send(List.filled_by(4, i => "TILE {i + 1} 0 0 0\n").join("") + backlog)
    began = Clock.monotonic()
    _ = viewer.read_until("DONE", 4)
    best = min(best, Clock.monotonic() - began)
  }

  best
}

// A frame should cost the same whatever else its connection has waiting.
fn check_backlog_spares_tiles(port: net.Port) {
  usual = time_for_tiles(port, "")
  full_line = List.filled_by(1020, i => "TILE {i + 5} 0 0 0\n").join("")
  for tiles in ["", full_line] {
    for points in [0, 10_000, 1_000_000] {
      slowed = time_for_tiles(port, tiles + "PUT slow LINESTRING (" + "1 2,".repeat(points))
      if slowed > usual * 5 {
        panic("tiles took {slowed}, not {usual}, with {tiles.count("\n")} more and {points} points")
      }
    }
  }
}

// Each viewer closes its sending side after its request, as a shell pipeline does.
fn check_many_viewers(port: net.Port) {
  tiles = tasks.map_index(50, _ => {
    var viewer = Client(port)
    viewer.send("TILE 1 4 7 7\n")
    Net.shutdown(viewer.socket)
    viewer.finish_tile(1)
  })

  if tiles[0].lines().size != 2 or tiles.any(tile => tile != tiles[0]) { panic("wrong tiles") }
}

fn check_widest_margin(port: net.Port) {
  var viewer = Client(port)
  tile = viewer.tile(1, "2 1 1 MARGIN 512")
  if tile.lines().size != 2 { panic("a margin lost or repeated a shape") }
  for line in tile.lines() {
    numbers = line.split_in(ascii_set("(), ")).filter_map(word => word.to_int())
    if numbers.min() != -512 or numbers.max() != 4608 { panic("a shape is cut in the wrong place") }
  }
}

fn check_full_map(port: net.Port) {
  var editor = Client(port), rng = random.new(2)
  editor.ask("DELETE line", "OK deleted")
  editor.ask("DELETE area", "OK deleted")
  editor.put_all(List.filled_by(1_000_000, i => Put {
    name: "p{i}",
    shape: random_point(edit rng),
  }))

  editor.ask("PUT extra POINT (0 0)", "ERR map_full")
  editor.ask("PUT p0 POINT (0 0)", "OK replaced")
  world = editor.tile(1, "0 0 0")
  if world.count("\n") != 1_000_000 { panic("the world's tile doesn't have every point") }
  if editor.tile(2, "0 0 0 MARGIN 512") != world { panic("a margin changed the world") }
}

fn main() {
  port = settings.port("PORT") else panic("PORT isn't set")
  with_server(port, "data", "2G", () => {
    put_largest_shapes(port)
    check_notice_is_prompt(port)
    check_backlog_spares_tiles(port)
    check_many_viewers(port)
    check_widest_margin(port)
    check_full_map(port)
  })
}
