// Holds a connection's unfinished tiles, and sends their frames.
import tasks
import server/listener
import ./atlas { Atlas }
import ./grid { Tile }
import ./memory { Keeper }
import ./protocol
import ./reader { Reader }
import ./schedule { Frame, Id, Schedule }
import ./viewport { Viewport }

// A client may send this much while it isn't reading, before the server stops reading too.
const max_buffered = 2 * protocol.max_line_size

pub type Sender { tiles: Schedule<Reader> = Schedule(), keeper: Keeper? = none }

pub fn Sender.new() -> Sender { Sender {} }

pub fn Sender.has_tiles(self) -> Bool { not @tiles.is_empty() }

// A tile can keep dropped shapes after they've been swept. If any may, the oldest may.
pub fn Sender.may_keep_dropped_shapes(self, map: Atlas) -> Bool {
  @tiles.oldest() is some(reader) and reader.may_keep_dropped_shapes(map)
}

pub fn Sender.add(edit self, id: Id, tile: Tile, take reader: Reader) {
  @tiles.add(id, tile, reader)
  @update_keeper()
}

pub fn Sender.cancel(edit self, id: Id) -> List<Frame> {
  frames = @tiles.cancel(id)
  @update_keeper()
  frames
}

pub fn Sender.look_at(edit self, viewport: Viewport) -> List<Frame> {
  frames = @tiles.look_at(viewport)
  @update_keeper()
  frames
}

// Sends the next piece of the tile whose turn it is, and lets other connections run.
pub fn Sender.send_turn(edit self, edit connection: listener.Connection) {
  frames = @tiles.take_turn(Reader.next_piece)
  @update_keeper()
  send(edit connection, protocol.encode(frames))
  if not tasks.yield_now() { fail listener.EndReason.aborted }
}

// This follows every change to the tiles, so that editors know of it before the client does.
fn Sender.update_keeper(edit self) {
  if @tiles.is_empty() { @keeper = none } else if @keeper is none { @keeper = Keeper() }
}

pub fn send(edit connection: listener.Connection, bytes: [u8]) {
  if not bytes.is_empty() { connection.send_while_reading(bytes, max_buffered) }
}
