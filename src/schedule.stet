// One connection's unfinished tiles, and the order in which their frames are sent.
//
// A `Body` is whatever produces a tile's bytes. Nothing here can look inside one.
import ./grid { Tile }
import ./reader { Piece }
import ./refusal { Refusal }
import ./viewport { Viewport }

pub const max_unfinished = 1024

// This many tiles at the front of the line take turns, so that a large one doesn't hold up the
// rest.
const interleaved = 4

pub type Id = Int where it >= 1
pub type Frame = data(id: Id, bytes: List<u8>) | done(id: Id) | canceled(id: Id)

type Job<Body: Copy> { id: Id, tile: Tile, body: Body }

pub type Schedule<Body: Copy> {
  jobs: List<Job<Body>> = [],  // the line, from its front
  last_id: Int = 0,
  viewport: Viewport? = none,
  turn: Size = 0,
  passed_over: Size = 0,  // turns since one went to the first in line
}
  claim every job in @jobs { job.id <= @last_id }
  claim every i in 0..@jobs.size {
    every j in 0..i { @jobs[i].id != @jobs[j].id }
  }

  // The line is always in order, whichever of a tile and a notice came first.
  claim every i in 0..@jobs.size {
    every j in 0..i { belongs_ahead(@jobs[j], @jobs[i], @viewport) }
  }

  // The first in line gets at least one turn in four, however many tiles are behind it.
  claim @passed_over < 4

  // **A canceled tile is never marked complete.** A tile that has ended stays ended, and each
  // method that returns frames claims `are_in_order` of them.
  claim every method {
    every id: Int {
      if (old self).has_ended(id) { @has_ended(id) }
    }
  }

spec fn Schedule.is_waiting(self, id: Int) -> Bool {
  any job in @jobs { job.id == id }
}

spec fn Schedule.has_ended(self, id: Int) -> Bool { id <= @last_id and not @is_waiting(id) }

// Tiles on the screen come first, then the more central, and then the earlier request.
spec fn belongs_ahead<Body: Copy>(a: Job<Body>, b: Job<Body>, notice: Viewport?) -> Bool {
  viewport = notice else return a.id < b.id
  if viewport.shows(a.tile) != viewport.shows(b.tile) { return viewport.shows(a.tile) }
  (near, far) = (viewport.remoteness(a.tile), viewport.remoteness(b.tile))
  near < far or (near == far and a.id < b.id)
}

spec fn id_of(frame: Frame) -> Int {
  match frame {
    :data(id, _) | :done(id) | :canceled(id) => id
  }
}

// Only a waiting tile is sent a frame. DONE or CANCELED ends it, and is the last that it's sent.
spec fn are_in_order<Body: Copy>(
  frames: [Frame],
  before: Schedule<Body>,
  after: Schedule<Body>,
) -> Bool {
  every i, frame in frames {
    before.is_waiting(id_of(frame))
      and (frame is :data(_, _)
        or (after.has_ended(id_of(frame))
          and every j in i + 1..frames.size { id_of(frames[j]) != id_of(frame) }))
  }
}

pub fn Schedule.new<Body: Copy>() -> Schedule<Body> { Schedule {} }

pub fn Schedule.is_empty(self) -> Bool { @jobs.is_empty() }

// The body of the unfinished tile that was requested first.
pub fn Schedule.oldest(self) -> read Body? { @jobs.min_by(job => job.id)?.body }

// Ids have to rise, so that a frame can never be mistaken for one of an earlier tile.
pub fn Schedule.add(edit self, id: Id, tile: Tile, take body: Body) fails Refusal {
  claim succeeds == (id > old @last_id and old @jobs.size < max_unfinished)
  claim if succeeds {
    is_permutation(@jobs, old @jobs + [Job { id, tile, body: old body }])
  }

  claim @viewport == old @viewport and @turn == old @turn and @passed_over == old @passed_over
  claim if fails { identical(self, old self) }

  if id <= @last_id { fail Refusal.stale_id }
  if @jobs.size >= max_unfinished { fail Refusal.too_many_tiles }
  @last_id = id
  @jobs.push(Job { id, tile, body })
  if @viewport is some(viewport) { @jobs.sort_by(job => place_in_line(job, viewport)) }
}

// Cancels the tiles that are off the screen, and gives the next turn to the most central one.
pub fn Schedule.look_at(edit self, viewport: Viewport) -> List<Frame> {
  claim are_in_order(result, old self, self)

  // Just the tiles that are off the screen are canceled.
  claim every frame in result { frame is :canceled(_) }
  claim every job in old @jobs {
    result.has(:canceled(job.id)) == not viewport.shows(job.tile)
  }

  // **Changing priorities never changes a tile.** The others are moved, and are otherwise
  // untouched.
  claim is_permutation(@jobs, (old @jobs).filter(job => viewport.shows(job.tile)))

  claim @viewport == viewport and @turn == 0 and @passed_over == old @passed_over
  claim every i in 1..@jobs.size {
    viewport.remoteness(@jobs[i - 1].tile) <= viewport.remoteness(@jobs[i].tile)
  }

  gone =
    @jobs.filter_map(job => if viewport.shows(job.tile) { none } else { Frame.canceled(job.id) })
  @jobs.retain(job => viewport.shows(job.tile))
  @jobs.sort_by(job => place_in_line(job, viewport))
  @viewport = viewport
  @turn = 0
  gone
}

// A tile that is requested while it's off the screen waits behind those that are on it.
fn place_in_line<Body: Copy>(job: Job<Body>, viewport: Viewport) -> (Bool, i128, Id) {
  (not viewport.shows(job.tile), viewport.remoteness(job.tile), job.id)
}

pub fn Schedule.cancel(edit self, id: Id) -> List<Frame> fails Refusal {
  claim succeeds == (old self).is_waiting(id)
  claim if succeeds {
    result == [:canceled(id)] and are_in_order(result, old self, self)
  }

  claim identical(@jobs, (old @jobs).filter(job => job.id != id))
  claim @viewport == old @viewport and @turn == old @turn and @passed_over == old @passed_over

  at = @jobs.find_where(job => job.id == id) else fail Refusal.no_such_tile
  _ = @jobs.remove(at)
  [:canceled(id)]
}

// Reads one piece of the tile whose turn it is, and returns the frames to send for it.
pub fn Schedule.take_turn(edit self, next_piece: fn(edit Body) -> Piece) -> List<Frame> {
  require not @is_empty()
  claim are_in_order(result, old self, self)

  // No tile leaves the line without its DONE.
  claim every each in old @jobs { @is_waiting(each.id) or result.has(:done(each.id)) }

  // The turn goes round the first four tiles, and the line is still ordered by the same notice.
  spec served = if old @turn < min(4, old @jobs.size) and old @passed_over < 3 {
    old @turn
  } else {
    0
  }

  spec job = (old @jobs)[served]
  claim every frame in result { id_of(frame) == job.id }
  claim @turn == if @is_waiting(job.id) { served + 1 } else { served }
  claim @passed_over == if served == 0 { 0 } else { old @passed_over + 1 }
  claim @viewport == old @viewport

  // It sends just the piece that it read, and DONE only with the last. The other tiles are
  // untouched.
  claim if read_from(job.body, next_piece) returns reading {
    result == frames_for(job.id, reading.0)
      and identical(
        @jobs,
        if reading.0.is_last {
          (old @jobs).without(served)
        } else {
          (old @jobs).with_item_at(served, Job { ..job, body: reading.1 })
        },
      )
  }

  // When a tile ends, the next moves up into its turn. So a round is also over after four turns.
  is_round_over = @turn >= min(interleaved, @jobs.size) or @passed_over >= interleaved - 1
  at = if is_round_over { 0 } else { @turn }
  id = @jobs[at].id
  Piece { bytes, is_last } = next_piece(edit @jobs[at].body)
  var frames = List<Frame>()
  if not bytes.is_empty() { frames.push(:data(id, bytes)) }
  if is_last {
    _ = @jobs.remove(at)
    frames.push(:done(id))
  }

  @turn = if is_last { at } else { at + 1 }
  @passed_over = if at == 0 { 0 } else { @passed_over + 1 }
  frames
}

// The body's next piece, and the body after it. A claim can't call `next_piece` by itself.
fn read_from<Body: Copy>(take body: Body, next_piece: fn(edit Body) -> Piece) -> (Piece, Body) {
  piece = next_piece(edit body)
  (piece, body)
}

spec fn frames_for(id: Id, piece: Piece) -> [Frame] {
  sent: [Frame] = if piece.bytes.is_empty() { [] } else { [:data(id, piece.bytes)] }
  if piece.is_last { sent + [:done(id)] } else { sent }
}
