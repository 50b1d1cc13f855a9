// Handles one connection: it answers each request in order, and sends frames in between.
import net
import sockets { Sockets }
import tasks
import server/listener
import ./atlas { database }
import ./protocol { Request }
import ./reader { Reader }
import ./refusal { Refusal }
import ./saving
import ./sender { send, Sender }

pub const options: listener.Options = listener.Options {
  idle_timeout: 10m,  // People stop to read a map.
  read_timeout: 30s,
  shutdown_timeout: 4s,
  files_per_connection: 0,
  memory_per_connection: 1 << 20,
  limits: tasks.Limits { cpu: :per_slice(10s), memory: 256 << 20 },
}

const max_unsent = 8 << 10

type Session {
  drops: tasks.Notify,  // wakes the sweeper
  sender: Sender = Sender(),
  has_input_ended: Bool = false,
  searched: Size = 0,  // how much of the next request is known to have no newline
}

pub fn handle_connection(edit connection: listener.Connection, drops: tasks.Notify) {
  limit_unsent(connection.socket)
  var session = Session { drops }
  loop {
    // Requests come before frames, since the next one may cancel the tile whose turn it is.
    if not session.sender.has_tiles() {
      connection.mark_idle()  // A shutdown doesn't wait for a connection with nothing to send.
    } else if not session.has_request(edit connection) {
      session.sender.send_turn(edit connection)
      continue
    }

    line = connection.read_line(protocol.max_line_size)
    session.searched = 0
    reply = session.answer(edit connection, protocol.parse(line)) catch Refusal(reason) {
      send(edit connection, protocol.refusal_line(reason))

      // The client may be speaking another protocol, so its later lines mustn't run as commands.
      if reason is :unknown_command { return }
      continue
    }

    send(edit connection, reply)
  }
}

// Frames can't be reordered or canceled once the system has them, so keep it from taking many. On a
// system without this option, a notice only takes longer to have its effect.
fn limit_unsent(socket: net.Conn) {
  _ = Sockets.set_option(socket, :unsent_limit, :number(max_unsent))
}

// Whether `read_line` would return or fail without waiting. Part of a request doesn't count, so a
// slow upload doesn't hold up the tiles.
fn Session.has_request(edit self, edit connection: listener.Connection) -> Bool {
  while not connection.buffered()[@searched..].has('\n') {
    @searched = connection.buffered_size()
    if connection.buffered_size() > protocol.max_line_size + "\r".size { return true }
    if @has_input_ended or Net.peek(connection.socket) is :quiet { return false }

    // A client that has closed its sending side may still be waiting for its tiles.
    connection.fill_buffer() catch :closed { @has_input_ended = true }
  }

  true
}

fn Session.answer(
  edit self,
  edit connection: listener.Connection,
  take request: Request,
) -> List<u8> {
  match take request {
    :change(first) => {
      outcomes = saving.save_batch(edit connection, edit @sender, first)
      if outcomes.last() is some(:dropped(_)) { @drops.wake_all() }
      outcomes.map(protocol.outcome_line).join("").into_bytes()
    }
    :tile(id, tile, choice) => {
      // The snapshot is taken before the OK is sent. If it were taken at the tile's first turn, its
      // place in line would decide which edits it shows.
      @sender.add(id, tile, Reader(database.state(), tile, choice))
      protocol.accepted([])
    }
    :cancel(id) => protocol.accepted(@sender.cancel(id))
    :view(viewport) => protocol.accepted(@sender.look_at(viewport))
    :layers => protocol.listing_line(database.state().listing()).into_bytes()
  }
}

pub fn send_goodbye(socket: net.Conn, reason: listener.EndReason) {
  line = match reason {
    :full => "BYE full\n"
    :idle => "BYE idle\n"
    :draining => "BYE shutdown\n"
    :too_long => "BYE too_long\n"
    :stopped(_) | :closed | :aborted => return  // These may come partway through a reply.
  }

  _ = Net.write(socket, line)
}
