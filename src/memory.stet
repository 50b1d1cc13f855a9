// The rules for memory: what there's room for, and who waits for what.
//
// Removing a row takes memory before it frees any, since the store copies the pages that it
// changes. The old pages, like a replaced shape, are freed once the change is saved and no
// unfinished tile keeps them. So each limit leaves some room for the next:
//
// - A PUT stops at `put_limit`. It waits if dropped shapes are being freed, and otherwise it's
//   refused.
// - The sweeper may borrow `sweep_loan` more. Beyond that, it waits until no tile is unfinished.
// - Any removal stops at `removal_limit` while a tile is unfinished. The sweeper waits for all of
//   them. A DELETE waits for its own connection's, and is refused if another's remain.
//
// LAYER and DROP never wait, and are never refused for lack of memory.
import runtime
import tasks
import server/listener
import server/saved_state
import ./atlas { Atlas, database, Edit }
import ./sender { Sender }

// ## The limits, in hundredths of the server's memory

// The store would take shapes until 75%, but by then the runtime stops any task that draws a large
// one. This also allows for their taking more memory after a restart.
const put_limit = 60
const sweep_loan = 5
const removal_limit = 70

fn percent(count: Int) -> Int {
  (runtime.read(:memory_limit) else Int.max_value()) / 100 * count
}

fn in_use() -> Int { runtime.read(:memory_long_lived) else 0 }

// ## A connection's edits

// What there's memory for in one change to the map.
pub type Allowance { may_put: Bool, may_delete: Bool }

// An edit that names an unknown layer or shape is left for the map, which says so.
pub fn Allowance.refuses(self, change: Edit, map: Atlas) -> Bool {
  match change {
    // Even a replacement needs room, since a waiting tile may keep the old shape.
    :put(_, layer, _) => not @may_put and map.layers.id_of(layer) is not none
    :delete(name) => not @may_delete and map.has_shape(name)
    :layer(_, _) | :drop(_) => false
  }
}

// Once there's no room for shapes, the store may be near its own limit, where it could refuse even
// a DROP. No shape will be added then, and the layers are small, so it's told not to.
pub fn Allowance.override_store_limit(self, edit tx: saved_state.Tx) {
  if not @may_put { tx.allow_when_full() }
}

// Waits for whatever the edits have to, and passes them to `save`. They're one change, unless
// there's too little memory to delete so many shapes at once.
pub fn admit(
  edit connection: listener.Connection,
  edit sender: Sender,
  edits: [Edit],
  save: fn([Edit], Allowance),
) {
  // Only a PUT waits for room, but `override_store_limit` needs the answer for any edits.
  has_put = edits.any(each => each is :put(_, _, _))
  may_put = if has_put { wait_to_put(edit connection, edit sender) } else { has_room_to_put() }

  var rest = edits
  while not rest.is_empty() {
    has_delete = rest.any(each => each is :delete(_))
    permit = if has_delete { wait_to_delete(edit connection, edit sender, rest.size) } else { none }
    count = permit?.rows else rest.size
    save(rest[..count], Allowance { may_put, may_delete: permit is not none })
    rest = rest[count..]
  }
}

fn has_room_to_put() -> Bool { in_use() < percent(put_limit) }

// A PUT stops waiting for dropped shapes' memory once none has been swept for this long.
const max_stall = 5s

// Waits for dropped shapes to be freed. Returns false if there's still no room.
fn wait_to_put(edit connection: listener.Connection, edit sender: Sender) -> Bool {
  // This connection's own tiles may be what keeps them, and can't go on unless they're sent here.
  if not has_room_to_put() and has_dropped_shapes_to_free(sender) {
    while not has_room_to_put() and sender.has_tiles() { sender.send_turn(edit connection) }
  }

  var deadline = Clock.monotonic(), fewest = Int.max_value()
  while not has_room_to_put() {
    left = database.state().leftover_count()
    if left < fewest { (fewest, deadline) = (left, Clock.monotonic() + max_stall) }
    is_worth_waiting = left > 0 and Clock.monotonic() < deadline
    if not is_worth_waiting or tasks.sleep(10ms) is not :woke { return false }
  }

  true
}

fn has_dropped_shapes_to_free(sender: Sender) -> Bool {
  map = database.state()
  map.has_leftovers() or sender.may_keep_dropped_shapes(map)
}

// Finishes this connection's own tiles if it has to, but doesn't wait for anyone else's.
fn wait_to_delete(
  edit connection: listener.Connection,
  edit sender: Sender,
  rows: Size,
) -> Permit? {
  loop {
    permit = permit_removal(rows)
    if permit is not none or not sender.has_tiles() { return permit }
    sender.send_turn(edit connection)
  }
}

// ## The sweeper

// The most memory that a sweep may fill while a tile is unfinished, if it begins now.
pub fn sweep_ceiling() -> Int { max(in_use(), percent(put_limit)) + percent(sweep_loan) }

// Waits until some of the rows may be swept. Returns none if it's canceled first.
pub fn wait_to_sweep(rows: Size, ceiling: Int) -> Permit? {
  while not tasks.is_canceled() {
    // While a tile keeps the old map, sweeping frees nothing. So leave some room for DELETEs.
    if in_use() <= ceiling or not Holders.has_keepers() {
      permit = permit_removal(rows)
      if permit is not none { return permit }
    }

    _ = last_keeper_gone.wait_until(100ms, () => not Holders.has_keepers())
  }

  none
}

// ## Removing rows

// The most that was seen is 15 KB, for the row's page and its page of the index.
const bytes_per_removal = 32 << 10

// Allows one change to remove this many rows. Keep it until that change is saved.
pub unique type Permit { id: Int, pub readonly rows: Size } cleanup Holders.release(id)

// Allows as many of the wanted rows as fit under the limit, and at least one. Beyond it, this
// returns none unless the old pages will be freed at once.
fn permit_removal(wanted: Size) -> Permit? {
  require wanted > 0

  spare = percent(removal_limit) - in_use()
  if spare <= 0 and Holders.has_keepers() { return none }
  fitting = max(spare, percent(1)) / bytes_per_removal - Holders.permitted_rows()
  rows = fitting.clamp(1, wanted)
  Permit { id: Holders.add_permit(rows), rows }
}

// ## Who holds what

// A connection has one of these while it has an unfinished tile.
pub unique type Keeper { id: Int } cleanup Holders.release(id)

pub fn Keeper.new() -> Keeper { Keeper { id: Holders.add_keeper() } }

shared port Holders = Ledger { add_keeper, has_keepers, add_permit, permitted_rows, release }

default Holders = Ledger {}

const last_keeper_gone = tasks.Notify.new()

type Ledger { last_id: Int = 0, keepers: Set<Int> = Set(), permits: Map<Int, Size> = Map() }

fn Ledger.add_keeper(edit self) -> Int {
  @last_id += 1
  @keepers.add(@last_id)
  @last_id
}

fn Ledger.has_keepers(self) -> Bool { not @keepers.is_empty() }

fn Ledger.add_permit(edit self, rows: Size) -> Int {
  @last_id += 1
  @permits[@last_id] = rows
  @last_id
}

fn Ledger.permitted_rows(self) -> Int { @permits.values().sum() }

fn Ledger.release(edit self, id: Int) {
  if @keepers.swap_remove(id) and @keepers.is_empty() { last_keeper_gone.wake_all() }
  _ = @permits.swap_remove(id)
}
