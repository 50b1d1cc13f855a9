// Checks on the built server that a DROP works when the memory is full, and makes room.
import net
import random
import settings
import sockets { Sockets }
import tasks
import ./harness { Client, scribble, with_server }

// The store may keep the dropped shapes while it rewrites its log. The seed gives other names than
// theirs, so that no new shape just replaces one.
fn refill(port: net.Port, count: Int) {
  var editor = Client(port), rng = random.new(2), left = count
  for round in 0..8 {
    editor.ask("LAYER new{round} 1 0 20", "OK added")
    left -= editor.fill(edit rng, left, "new{round}").size
    if left == 0 { return }
    _ = tasks.sleep(1s)
  }

  panic("a DROP left no room for {left} of {count} shapes")
}

// Sweeping a map that a slow viewer keeps takes memory, and mustn't take what the others need.
fn check_drop_when_memory_is_full(port: net.Port) {
  var count = 0
  with_server(port, "crowded", "64M", () => {
    var editor = Client(port), slow = Client(port), viewer = Client(port), rng = random.new(1)
    editor.ask("PUT area POLYGON ({scribble(20_000)})", "OK added")
    editor.ask("LAYER shops 1 0 20", "OK added")
    count = editor.fill(edit rng, 1_000_000, "shops").size
    if not 100_000 < count < 1_000_000 { panic("{count} shapes fitted") }
    _ = Sockets.set_option(slow.socket, :receive_buffer, :number(64 << 10))
    slow.ask("TILE 1 0 0 0", "OK")
    editor.ask("DROP shops", "OK dropped {count}")
    for id in 1..=10 {
      _ = tasks.sleep(300ms)
      if viewer.tile(id, "0 0 0").count("\n") != 1 { panic("a wrong tile") }
    }

    if slow.finish_tile(1).count("\n") != count + 1 { panic("a DROP reached a waiting tile") }
  })

  // The next server has to finish the sweep.
  with_server(port, "crowded", "64M", () => refill(port, count * 3 / 4))
}

// This server is left running, so the DROP has to wake its sweeper.
fn check_drop_makes_room(port: net.Port) {
  with_server(port, "emptied", "64M", () => {
    var editor = Client(port), rng = random.new(1)
    count = editor.fill(edit rng, 1_000_000).size
    editor.ask("DROP base", "OK dropped {count}")
    refill(port, count * 3 / 4)
  })
}

fn main() {
  port = settings.port("PORT") else panic("PORT isn't set")
  check_drop_when_memory_is_full(port)
  check_drop_makes_room(port)
}
