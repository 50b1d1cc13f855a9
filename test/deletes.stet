// Checks on the built server that deleting from a crowded map costs nobody their connection.
import net
import random
import settings
import tasks
import ./harness { Client, names_in, random_puts, scribble, with_server }

// Deletes the shapes, `at_once` at a time, and returns the names that were refused.
fn delete_all(port: net.Port, names: [Text], at_once: Int) -> List<Text> {
  var editor = Client(port), refused = List<Text>()
  for batch in names.chunks(at_once) {
    editor.send(batch.map(name => "DELETE {name}\n").join(""))
    for i, answer in editor.read_until("", batch.size).answers {
      if answer is not "OK deleted" | "ERR not_saved" { panic("a DELETE got {answer}") }
      if answer == "ERR not_saved" { refused.push(batch[i]) }
    }
  }

  refused
}

fn check_small_tile_is_served(port: net.Port) {
  var viewer = Client(port)
  _ = viewer.tile(1, "20 0 0")
}

fn check_tile_has_all(edit viewer: Client, names: [Text], pause_per_frame: Duration = 0s) {
  tile = viewer.finish_tile(1, pause_per_frame)
  if names_in(tile) != names.sorted() { panic("the tile isn't of the old map") }
}

// The viewer reads about 1 MB a second.
pub fn check_deletes_beside_viewer(port: net.Port, size: Int, count: Int) {
  var editor = Client(port), viewer = Client(port), rng = random.new(1)
  names = editor.fill(edit rng, size)
  viewer.ask("TILE 1 0 0 0", "OK")
  (_, refused) = tasks.all(
    () => check_tile_has_all(edit viewer, names, 1ms),
    () => {
      left = delete_all(port, names[..count], 100)
      check_small_tile_is_served(port)
      left
    },
  )

  if refused.size == count { panic("a DELETE was refused while there was room") }
  if not delete_all(port, refused, 100).is_empty() { panic("a DELETE was refused again") }
  editor.ask("LAYERS", "OK base 0 0 20 {size - count}")
}

pub fn check_deletes_when_full(port: net.Port, count: Int) {
  var editor = Client(port), rng = random.new(1)
  names = editor.fill(edit rng, 1_000_000)
  if not delete_all(port, names[..count], 1000).is_empty() { panic("a DELETE was refused") }
}

// ## Other ways to remove shapes

type Removal = by_many_editors | of_lines | by_small_drops

// Each layer is small enough to be swept in one go.
fn put_small_layers(edit editor: Client, edit rng: random.Rng) -> List<Text> {
  var all = List<Text>()
  for layer in 0..100 {
    editor.ask("LAYER n{layer} 1 0 20", "OK added")
    puts = random_puts(edit rng, 250, "n{layer}")
    editor.put_all(puts)
    all += puts.map(put => put.name)
  }

  all
}

// The viewer reads nothing until the end, so it keeps all that is removed. Each tile has to draw
// one large shape, which takes some of the memory that's left.
fn check_nobody_is_reset(port: net.Port, removal: Removal) {
  var editor = Client(port), viewer = Client(port), rng = random.new(1)
  editor.ask("PUT area POLYGON ({scribble(20_000)})", "OK added")
  var names = if removal is :by_small_drops { put_small_layers(edit editor, edit rng) } else { [] }
  names += editor.fill(
    edit rng,
    1_000_000,
    points: if removal is :by_many_editors { 1 } else { 60 },
  )
  viewer.ask("TILE 1 0 0 0", "OK")
  match removal {
    :by_many_editors =>
      _ = tasks.map(names[..20_000].chunks(1000).list(), part => delete_all(port, part, 1000))
    :of_lines => _ = delete_all(port, names, 1000)
    :by_small_drops => {
      for layer in 0..100 {
        editor.ask("DROP n{layer}", "OK dropped 250")
        _ = tasks.sleep(50ms)
      }
    }
  }

  check_small_tile_is_served(port)
  check_tile_has_all(edit viewer, names + ["area"])
}

fn main() {
  port = settings.port("PORT") else panic("PORT isn't set")
  with_server(port, "viewed", "64M", () => check_deletes_beside_viewer(port, 140_000, 25_000))
  with_server(port, "full", "64M", () => check_deletes_when_full(port, 25_000))
  for removal in Removal.all {
    with_server(port, removal.name, "64M", () => check_nobody_is_reset(port, removal))
  }
}
