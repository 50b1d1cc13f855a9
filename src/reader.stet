// Draws a tile a piece at a time, so that no more is drawn than is about to be sent.
import ./atlas { Atlas, Place }
import ./cells
import ./grid { Tile }

pub const max_piece_size = 1024

// A piece is cut short after about this much work, so that a viewport notice never waits long.
// Looking at a shape costs 1, and so does each of its points.
const work_per_piece = 4096

// A piece may be empty even if it isn't the last.
pub data Piece { bytes: List<u8>, is_last: Bool }

// A reader has its own snapshot of the atlas, so later edits can't reach it.
pub type Reader {
  atlas: Frozen<Atlas>,
  tile: Tile,
  runs: List<cells.Run>,  // what is left to search, with the current run last
  place: Place? = none,   // the last shape that was looked at in that run
  drawn: List<u8> = [],
  sent: Size = 0,  // how much of `drawn` has been returned
}

pub fn Reader.new(take atlas: Frozen<Atlas>, tile: Tile) -> Reader {
  Reader { atlas, tile, runs: cells.to_search(tile).reversed() }
}

pub fn Reader.next_piece(edit self) -> Piece {
  if @drawn.size - @sent < max_piece_size {
    @drawn = @drawn.split_off(@sent)
    @sent = 0
    @draw_more()
  }

  start = @sent
  @sent = min(start + max_piece_size, @drawn.size)
  Piece { bytes: @drawn[start..@sent], is_last: @runs.is_empty() and @sent == @drawn.size }
}

fn Reader.draw_more(edit self) {
  var work = 0
  while @runs.last() is some(run) {
    for row in @atlas.value.shapes_in(run, after: @place) {
      (name, shape) = (row.key(), row.value())
      @drawn.extend(shape.line_in(@tile, name))
      work += 1 + shape.point_count()
      if work >= work_per_piece or @drawn.size >= max_piece_size {
        @place = atlas.place_of(name, shape)
        return
      }
    }

    _ = @runs.pop()
    @place = none
  }
}
