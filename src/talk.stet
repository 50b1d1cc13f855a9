// Handles one connection: it answers each request in order, and sends frames in between.
import net
import sockets { Sockets }
import tasks
import server/listener
import server/rules
import ./atlas { database, Edit, Outcome }
import ./memory { has_room_for_shapes, Permit }
import ./protocol { Request }
import ./reader { Reader }
import ./refusal { Refusal }
import ./sender { send, Sender }

pub const options: listener.Options = listener.Options {
  idle_timeout: 10m,  // People stop to read a map.
  read_timeout: 30s,
  shutdown_timeout: 4s,
  files_per_connection: 0,
  memory_per_connection: 1 << 20,
  limits: tasks.Limits { cpu: :per_slice(10s), memory: 256 << 20 },
}

const max_unsent = 8 << 10
const max_batch_edits = 1000
const max_batch_bytes = 1 << 20

// A PUT stops waiting for dropped shapes' memory once none has been swept for this long.
const max_stall = 5s

type Session {
  drops: tasks.Notify,  // wakes the sweeper
  sender: Sender = Sender(),
  has_input_ended: Bool = false,
  searched: Size = 0,  // how much of the next request is known to have no newline
}

pub fn handle_connection(edit connection: listener.Connection, drops: tasks.Notify) {
  limit_unsent(connection.socket)
  var session = Session { drops }
  loop {
    // Requests come before frames, since the next one may cancel the tile whose turn it is.
    if not session.sender.has_tiles() {
      connection.mark_idle()  // A shutdown doesn't wait for a connection with nothing to send.
    } else if not session.has_request(edit connection) {
      session.sender.send_turn(edit connection)
      continue
    }

    line = connection.read_line(protocol.max_line_size)
    session.searched = 0
    reply = session.answer(edit connection, protocol.parse(line)) catch Refusal(reason) {
      send(edit connection, protocol.refusal_line(reason))

      // The client may be speaking another protocol, so its later lines mustn't run as commands.
      if reason is :unknown_command { return }
      continue
    }

    send(edit connection, reply)
  }
}

// Frames can't be reordered or canceled once the system has them, so keep it from taking many. On a
// system without this option, a notice only takes longer to have its effect.
fn limit_unsent(socket: net.Conn) {
  _ = Sockets.set_option(socket, :unsent_limit, :number(max_unsent))
}

// Whether `read_line` would return or fail without waiting. Part of a request doesn't count, so a
// slow upload doesn't hold up the tiles.
fn Session.has_request(edit self, edit connection: listener.Connection) -> Bool {
  while not connection.buffered()[@searched..].has('\n') {
    @searched = connection.buffered_size()
    if connection.buffered_size() > protocol.max_line_size + "\r".size { return true }
    if @has_input_ended or Net.peek(connection.socket) is :quiet { return false }

    // A client that has closed its sending side may still be waiting for its tiles.
    connection.fill_buffer() catch :closed { @has_input_ended = true }
  }

  true
}

fn Session.answer(
  edit self,
  edit connection: listener.Connection,
  take request: Request,
) -> List<u8> {
  match take request {
    :change(first) => {
      edits = gather_edits(edit connection, first)
      outcomes = @save(edit connection, edits)
      if outcomes.last() is some(:dropped(_)) { @drops.wake_all() }
      outcomes.map(protocol.outcome_line).join("").into_bytes()
    }
    :tile(id, tile, choice) => {
      // The snapshot is taken before the OK is sent. If it were taken at the tile's first turn, its
      // place in line would decide which edits it shows.
      @sender.add(id, tile, Reader(database.state(), tile, choice))
      protocol.accepted([])
    }
    :cancel(id) => protocol.accepted(@sender.cancel(id))
    :view(viewport) => protocol.accepted(@sender.look_at(viewport))
    :layers => protocol.listing_line(database.state().listing()).into_bytes()
  }
}

// Takes the edits that have already arrived after `first`, so that an upload doesn't wait for the
// disk once for each shape. Any other line is left for the main loop.
fn gather_edits(edit connection: listener.Connection, take first: Edit) -> List<Edit> {
  var edits: List<Edit> = [first], rest = connection.buffered().first_items(max_batch_bytes)
  available = rest.size
  while edits.size < max_batch_edits and rest.cut('\n') is (line, some(after)) {
    if edits.last() is some(:drop(_)) { break }  // A later PUT may need the memory that it frees.
    :change(next) = (protocol.parse(line.strip_suffix("\r") else line) catch _ { break }) else break
    edits.push(next)
    rest = after
  }

  connection.skip(available - rest.size)
  edits
}

// Returns once the edits are on disk. They're one change, unless there's too little memory to
// delete so many shapes at once.
fn Session.save(edit self, edit connection: listener.Connection, edits: [Edit]) -> List<Outcome> {
  has_room = if edits.any(each => each is :put(_, _, _)) {
    @wait_for_room(edit connection)
  } else {
    has_room_for_shapes()
  }

  var outcomes = List<Outcome>()
  while outcomes.size < edits.size {
    rest = edits[outcomes.size..]
    permit = if rest.any(each => each is :delete(_)) {
      @wait_for_permit(edit connection, rest.size)
    } else {
      none
    }

    outcomes += save_together(rest[..permit?.rows else rest.size], has_room, permit)
  }

  outcomes
}

fn save_together(edits: [Edit], has_room: Bool, permit: Permit?) -> List<Outcome> {
  may_delete = permit is not none
  database.change(rules.no_caller(), (atlas, tx) => {
    // No shape will be added, and the layers are small. So don't let the store refuse a DROP.
    if not has_room { tx.allow_when_full() }
    edits.map(each => match each {
      // Even a replacement needs room, since a waiting tile may keep the old shape.
      :put(_, layer, _) if not has_room and atlas.layers.id_of(layer) is not none =>
        Outcome.refused(:not_saved)
      :delete(name) if not may_delete and atlas.has_shape(name) => Outcome.refused(:not_saved)
      else => atlas.apply(each)
    })
  }) catch e {
    Log.line("can't save an edit: {e}")
    reason: Refusal = if e.had_no_effect() { :not_saved } else { :maybe_saved }
    List.filled(edits.size, Outcome.refused(reason))
  }
}

// Waits for dropped shapes to be freed. Returns false if there's still no room.
fn Session.wait_for_room(edit self, edit connection: listener.Connection) -> Bool {
  // This connection's own tiles may be what keeps them, and can't go on unless they're sent here.
  if not has_room_for_shapes() and @has_dropped_shapes_to_free() {
    while not has_room_for_shapes() and @sender.has_tiles() { @sender.send_turn(edit connection) }
  }

  var deadline = Clock.monotonic(), fewest = Int.max_value()
  while not has_room_for_shapes() {
    left = database.state().leftover_count()
    if left < fewest { (fewest, deadline) = (left, Clock.monotonic() + max_stall) }
    is_worth_waiting = left > 0 and Clock.monotonic() < deadline
    if not is_worth_waiting or tasks.sleep(10ms) is not :woke { return false }
  }

  true
}

fn Session.has_dropped_shapes_to_free(self) -> Bool {
  map = database.state()
  map.has_leftovers() or @sender.may_keep_dropped_shapes(map)
}

// Finishes this connection's own tiles if it has to, but doesn't wait for anyone else's.
fn Session.wait_for_permit(edit self, edit connection: listener.Connection, rows: Size) -> Permit? {
  loop {
    permit = memory.permit_removal(rows)
    if permit is not none or not @sender.has_tiles() { return permit }
    @sender.send_turn(edit connection)
  }
}

pub fn send_goodbye(socket: net.Conn, reason: listener.EndReason) {
  line = match reason {
    :full => "BYE full\n"
    :idle => "BYE idle\n"
    :draining => "BYE shutdown\n"
    :too_long => "BYE too_long\n"
    :stopped(_) | :closed | :aborted => return  // These may come partway through a reply.
  }

  _ = Net.write(socket, line)
}
