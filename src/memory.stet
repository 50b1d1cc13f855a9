// Decides whether there's memory for an edit.
//
// Removing a row takes memory before it frees any, since the store copies the pages that it
// changes. The old pages are freed once the change is saved and no unfinished tile keeps them. So
// whatever removes rows needs a `Permit`.
import runtime
import tasks
import server/config

// The most that was seen is 15 KB, for the row's page and its page of the index.
const bytes_per_removal = 32 << 10

// The store would take shapes until 75% of the memory is used, but by then the runtime stops any
// task that draws a large one. So this stops at 60%, which allows for their taking more memory
// after a restart. The library's own test is for 70%.
pub fn has_room_for_shapes() -> Bool {
  limit = runtime.read(:memory_limit) else return true
  config.has_memory_for_growth(limit / 10)
}

pub fn in_use() -> Int { runtime.read(:memory_long_lived) else 0 }

// That many hundredths of the server's memory.
pub fn percent(count: Int) -> Int {
  (runtime.read(:memory_limit) else Int.max_value()) / 100 * count
}

// ## Tiles

// A connection has one of these while it has an unfinished tile.
pub unique type Keeper { id: Int } cleanup Holders.release(id)

pub fn Keeper.new() -> Keeper { Keeper { id: Holders.add_keeper() } }

pub fn is_any_tile_unfinished() -> Bool { Holders.has_keepers() }

// Returns as soon as no tile is unfinished, or else when the time is up.
pub fn wait_for_tiles(timeout: Duration) {
  _ = last_keeper_gone.wait_until(timeout, () => not Holders.has_keepers())
}

// ## Removals

// Allows one change to remove this many rows. Keep it until that change is saved.
pub unique type Permit { id: Int, pub readonly rows: Size } cleanup Holders.release(id)

// Allows as many of the wanted rows as fit in 70% of the memory, and at least one. Beyond that, it
// returns none unless the old pages will be freed at once.
pub fn permit_removal(wanted: Size) -> Permit? {
  require wanted > 0

  spare = percent(70) - in_use()
  if spare <= 0 and is_any_tile_unfinished() { return none }
  fitting = max(spare, percent(1)) / bytes_per_removal - Holders.permitted_rows()
  rows = fitting.clamp(1, wanted)
  Permit { id: Holders.add_permit(rows), rows }
}

// ## Who holds what

shared port Holders = Ledger { add_keeper, has_keepers, add_permit, permitted_rows, release }

default Holders = Ledger {}

const last_keeper_gone = tasks.Notify.new()

type Ledger { last_id: Int = 0, keepers: Set<Int> = Set(), permits: Map<Int, Size> = Map() }

fn Ledger.add_keeper(edit self) -> Int {
  @last_id += 1
  @keepers.add(@last_id)
  @last_id
}

fn Ledger.has_keepers(self) -> Bool { not @keepers.is_empty() }

fn Ledger.add_permit(edit self, rows: Size) -> Int {
  @last_id += 1
  @permits[@last_id] = rows
  @last_id
}

fn Ledger.permitted_rows(self) -> Int { @permits.values().sum() }

fn Ledger.release(edit self, id: Int) {
  if @keepers.swap_remove(id) and @keepers.is_empty() { last_keeper_gone.wake_all() }
  _ = @permits.swap_remove(id)
}
