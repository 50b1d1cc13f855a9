// Frees the memory of dropped shapes. No tile or listing depends on how far it has got.
import tasks
import server/rules
import ./atlas { database }
import ./memory

// Frames and other edits wait for a batch.
const batch_size = 250

// Sweeps whenever `drops` is woken, until it's canceled. It begins with whatever an earlier server
// left, and also looks once a minute, in case a connection was stopped before it could wake it.
pub fn run(drops: tasks.Notify) {
  while not tasks.is_canceled() {
    if not drops.wait_until(1m, () => database.state().has_leftovers()) { continue }
    tasks.isolated(() => sweep_all()) catch e {
      if tasks.sleep(1s) is :woke { Log.line("couldn't free dropped shapes: {e}") }
    }
  }
}

fn sweep_all() {
  ceiling = memory.sweep_ceiling()

  // This is all that a small layer needs.
  sweep(database.state().leftovers(batch_size), ceiling)

  // The rest go in the table's own order. Removing many in the index's order breaks up the table's
  // pages, and takes more memory before it frees any.
  var last = ""
  while database.state().has_leftovers() and tasks.yield_now() {
    names = database.state().names_after(last, batch_size)
    sweep(names, ceiling)
    last = names.last() else ""
  }
}

fn sweep(names: [Text], ceiling: Int) {
  var rest = names
  while not rest.is_empty() {
    permit = memory.wait_to_sweep(rest.size, ceiling) else return
    part = rest[..permit.rows]
    database.change(rules.no_caller(), (atlas, _) => atlas.sweep(part))
    rest = rest[permit.rows..]
  }
}
