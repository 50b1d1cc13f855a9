// Frees the memory of dropped shapes. No tile or listing depends on how far it has got.
import runtime
import tasks
import server/rules
import ./atlas { database }

// Frames and other edits wait for a batch.
const batch_size = 250

// Sweeps whenever `drops` is woken, until it's canceled. It begins with whatever an earlier server
// left, and also looks once a minute, in case a connection was stopped before it could wake it.
pub fn run(drops: tasks.Notify) {
  while not tasks.is_canceled() {
    if not drops.wait_until(1m, () => database.state().has_leftovers()) { continue }
    tasks.isolated(() => sweep_all()) catch e {
      if tasks.sleep(1s) is :woke { Log.line("couldn't free dropped shapes: {e}") }
    }
  }
}

fn sweep_all() {
  ceiling = memory_ceiling()

  // This is all that a small layer needs.
  sweep(database.state().leftovers(batch_size), ceiling)

  // The rest go in the table's own order. Removing many in the index's order breaks up the table's
  // pages, and takes more memory before it frees any.
  var last = ""
  while database.state().has_leftovers() and tasks.yield_now() {
    names = database.state().names_after(last, batch_size)
    sweep(names, ceiling)
    last = names.last() else ""
  }
}

fn sweep(names: [Text], ceiling: Int) {
  // While a waiting tile or a rewrite of the log keeps the old map, removing rows frees nothing and
  // copies their pages. That mustn't take the memory that tiles are drawn in.
  while memory_in_use() > ceiling and tasks.sleep(100ms) is :woke {}
  database.change(rules.no_caller(), (atlas, _) => atlas.sweep(names))
}

// PUTs may fill 60% of the memory, and sweeping may borrow 5% more. A map that's already over that
// can still be swept.
fn memory_ceiling() -> Int {
  limit = runtime.read(:memory_limit) else return Int.max_value()
  max(memory_in_use(), limit / 10 * 6) + limit / 20
}

fn memory_in_use() -> Int { runtime.read(:memory_long_lived) else 0 }
