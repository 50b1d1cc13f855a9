// Hides and drops a layer of a million points with the longest names. It's too slow for the gate,
// so run it in an empty folder, with the built program's path in PROGRAM and a free port in PORT.
import net
import random
import settings
import ../test/harness { Client, with_server }

// It's the best of many tries, since other work on the machine can only add to it.
fn time_for_empty_world(port: net.Port) -> Duration {
  var viewer = Client(port), best = forever
  for id in 1..=200 {
    began = Clock.monotonic()
    if not viewer.tile(id, "0 0 0").is_empty() { panic("the world isn't empty") }
    best = min(best, Clock.monotonic() - began)
  }

  best
}

fn main() {
  port = settings.port("PORT") else panic("PORT isn't set")
  with_server(port, "city", "2G", is_killed: true, () => {
    var editor = Client(port), rng = random.new(1)
    usual = time_for_empty_world(port)
    editor.ask("LAYER shops 1 14 20", "OK added")
    if editor.fill(edit rng, 1_000_000, "shops").size != 1_000_000 { panic("refused") }
    editor.ask("LAYERS", "OK base 0 0 20 0 shops 1 14 20 1000000")
    editor.ask("PUT inn POINT (1 2)", "ERR map_full")
    crowded = time_for_empty_world(port)
    if crowded > usual * 5 + 1ms {
      panic("a hidden layer made a tile take {crowded}, not {usual}")
    }

    editor.ask("DROP shops\nPUT inn POINT (1 2)", "OK dropped 1000000")
    if editor.line() != "OK added" { panic("a DROP made no room") }
  })

  // The server was killed when it had hardly begun to sweep.
  with_server(port, "city", "2G", () => {
    var editor = Client(port)
    editor.ask("LAYER shops 1 14 20", "OK added")
    editor.ask("LAYERS", "OK base 0 0 20 1 shops 1 14 20 0")
  })
}
