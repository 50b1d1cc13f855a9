// Checks on the built server which moment a tile shows, for a viewer that is behind with its
// reading. A simulated client can't stop reading at a chosen line.
import net
import random
import settings
import sockets { Sockets }
import tasks
import ./harness { Client, Received, scribble, with_server }

fn check_tile_has(seen: Received, id: Int, line: Str) {
  if not seen.tile(id).lines().has(line) { panic("tile {id} lacks {line}") }
}

fn check_pin_is_where_it_was(port: net.Port) {
  var editor = Client(port), viewer = Client(port)
  editor.ask("PUT line LINESTRING {scribble(100_000)}", "OK added")
  editor.ask("PUT pin POINT (2 2)", "OK added")
  viewer.send("TILE 1 0 0 0\n")
  _ = tasks.sleep(1s)
  editor.ask("PUT pin POINT (3 3)", "OK replaced")
  viewer.send("TILE 2 20 0 0\nPUT pin POINT (4 4)\nTILE 3 20 0 0\n")
  var seen = viewer.read_until("OK", 4)
  editor.ask("PUT pin POINT (5 5)", "OK replaced")
  seen.add(viewer.read_until("DONE", 3 - seen.done()))
  check_tile_has(seen, 2, "pin POINT (3 3)")
  check_tile_has(seen, 3, "pin POINT (4 4)")
}

// How often the viewer had moved its own pin when it asked for a tile, and how often the editor had
// moved the others, both then and when the viewer read the tile's OK.
data Asked { own: Int, earliest: Int, latest: Int? = none }

// A pin's x is the number of times that it has been moved.
fn moves_of(pin: Str, tile: Str) -> Int {
  line = tile.lines().first_where(each => each.starts_with("{pin} ")) else panic("a pin is missing")
  line.split_in(ascii_set("( ")).filter_map(word => word.to_int())[0]
}

// A large line is painted between the editor's two pins, so they're drawn at different times.
fn put_pins(edit editor: Client) {
  var rng = random.new(1)
  points = List.filled_by(8000, _ => "{rng.below(4096)} {rng.below(4096)}")
  editor.send("""
    LAYER top 1 0 20
    PUT first POINT (0 0)
    PUT own POINT (0 0)
    PUT line IN top LINESTRING ({points.join(",")})
    PUT second IN top POINT (0 0)

    """)
  _ = editor.read_until("OK", 5)
}

fn check_any_order_of_steps(port: net.Port, seed: u64) {
  var editor = Client(port), viewer = Client(port), rng = random.new(seed), seen = Received {}
  var asked = List<Asked>(), moves = 0, own = 0
  var unanswered = Deque<Int?>()  // the viewer's requests, with each tile's place in `asked`
  _ = Sockets.set_option(viewer.socket, :receive_buffer, :number(64 << 10))
  put_pins(edit editor)
  while asked.size < 40 or not unanswered.is_empty() {
    match rng.below(6) {
      0 if asked.size < 40 => {
        own += 1
        viewer.send("PUT own POINT ({own} 0)\n")
        unanswered.push_back(none)
      }
      1 if asked.size < 40 => {
        unanswered.push_back(asked.size)
        asked.push(Asked { own, earliest: moves })
        viewer.send("TILE {asked.size} 20 0 0\n")
      }
      2 | 3 => {
        request = unanswered.pop_front() else continue
        seen.add(viewer.read_until("OK"))
        if request is some(at) { asked[at].latest = moves }
      }
      else => {
        moves += 1
        editor.ask("PUT first POINT ({moves} 0)", "OK replaced")
        editor.ask("PUT second IN top POINT ({moves} 0)", "OK replaced")
      }
    }
  }

  seen.add(viewer.read_until("DONE", asked.size - seen.done()))
  for at, request in asked {
    tile = seen.tile(at + 1)
    (first, second) = (moves_of("first", tile), moves_of("second", tile))
    if second < request.earliest { panic("a tile lacks an edit that was confirmed before it") }
    if first > (request.latest else panic("no OK")) {
      panic("a tile has an edit from after its OK")
    }

    if not 0 <= first - second <= 1 { panic("a tile shows more than one moment") }
    if moves_of("own", tile) != request.own { panic("a tile has the wrong edits of its viewer") }
  }
}

fn main() {
  port = settings.port("PORT") else panic("PORT isn't set")
  with_server(port, "pin", "256M", () => check_pin_is_where_it_was(port))
  with_server(port, "pins", "256M", () => {
    for seed in 0..5 { check_any_order_of_steps(port, u64(seed)) }
  })
}
