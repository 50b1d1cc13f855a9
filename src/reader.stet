// Draws a tile a piece at a time, so that no more is drawn than is about to be sent.
import ./atlas { Atlas, Place }
import ./cells
import ./grid { Tile }
import ./layers { Choice, Layer }
import ./refusal { Refusal }
import ./shape { Shape }

pub const max_piece_size = 1024

// A piece is cut short after about this much work, so that a viewport notice never waits long.
// Looking at a shape costs 1, and so does each of its points, and each skip over empty runs.
const work_per_piece = 4096

// A piece may be empty even if it isn't the last.
pub data Piece { bytes: List<u8>, is_last: Bool }

// A reader has its own snapshot of the atlas, so later edits can't reach it.
pub type Reader {
  atlas: Frozen<Atlas>,
  tile: Tile,
  layers: List<Layer>,  // those that the tile has, in painting order
  layers_done: Size = 0,
  runs: List<cells.Run> = [],  // what to search of each layer, from the first piece on
  runs_done: Size = 0,         // in the next layer
  place: Place? = none,        // the last shape that was looked at in the next run
  drawn: List<u8> = [],
  sent: Size = 0,  // how much of `drawn` has been returned
  looked_at: ProofOnly<List<(Layer, Text)>> = proof_only([]),  // the shapes so far
  returned: ProofOnly<List<u8>> = proof_only([]),  // the pieces so far, joined
}
  claim @sent <= @drawn.size and @layers_done <= @layers.size

  // Only the tile's layers are searched.
  claim every found in @looked_at { @layers.has(found.0) }

  // No byte is lost or repeated: the pieces so far, and what's waiting, are those shapes' lines.
  claim @returned + @drawn[@sent..] == text_of_shapes(@atlas.value, @tile, @looked_at)

spec fn text_of_shapes(map: Atlas, tile: Tile, found: [(Layer, Text)]) -> [u8] {
  found.flat_map(each => line_of(map, tile, each.0, each.1))
}

spec fn line_of(map: Atlas, tile: Tile, layer: Layer, name: Text) -> [u8] {
  if name.size > Size.max_items() { return [] }  // Only a proof's text can be this long.
  entry = map.entry_named(name) else return []
  if entry.layer != layer.id { return [] }  // So no shape is sent as part of another layer.
  line = known_line(entry.shape, tile, layer, name) else return []
  line.bytes
}

// To a proof, this is none if the call doesn't return.
fn known_line(shape: Shape, tile: Tile, layer: Layer, name: Str) -> Text? {
  shape.line_in(tile, layer.label(name))
}

pub fn Reader.new(take atlas: Frozen<Atlas>, tile: Tile, choice: Choice) -> Reader fails Refusal {
  claim if succeeds {
    identical(result.atlas, old atlas)
      and result.tile == tile
      and result.returned == []
      and result.layers == (old atlas).layers.shown(tile.zoom, choice)
      and result.layers_done == 0
  }

  layers = atlas.layers.shown(tile.zoom, choice)
  Reader { atlas, tile, layers }
}

pub fn Reader.next_piece(edit self) -> Piece {
  claim identical(@atlas, old @atlas) and @tile == old @tile and @layers == old @layers
  claim @returned == old @returned + result.bytes
  claim result.bytes.size <= 1024

  // The last piece comes as soon as the search is over and all that it found has been returned.
  claim result.is_last
    == (@is_search_over() and @returned == text_of_shapes(@atlas.value, @tile, @looked_at))

  if @drawn.size - @sent < max_piece_size {
    @drawn = @drawn.split_off(@sent)
    @sent = 0
    @draw_more()
  }

  start = @sent
  @sent = min(start + max_piece_size, @drawn.size)
  @returned = proof_only(@returned + @drawn[start..@sent])
  Piece { bytes: @drawn[start..@sent], is_last: @is_search_over() and @sent == @drawn.size }
}

// Whether the map has had a drop that wasn't yet swept when the snapshot was taken.
pub fn Reader.may_keep_dropped_shapes(self, map: Atlas) -> Bool {
  @atlas.has_leftovers() or @atlas.layers.drop_count() < map.layers.drop_count()
}

fn Reader.is_search_over(self) -> Bool { @layers_done == @layers.size }

// Goes through each layer's runs, until there's enough for a piece.
fn Reader.draw_more(edit self) {
  if @runs.is_empty() { @runs = cells.to_search(@tile) }
  var work = 0
  while work < work_per_piece and not @is_search_over() {
    if @runs_done == @runs.size {
      (@layers_done, @runs_done) = (@layers_done + 1, 0)
      continue
    }

    match @draw_run(edit work) {
      :paused => return
      :empty if @tile.margin > 0 => @skip_empty_runs(edit work)
      :empty | :finished => @runs_done += 1
    }
  }
}

// A run is empty if it had no shapes left to look at.
type RunEnd = paused | finished | empty

// Draws the rest of the next run, or pauses in it once there's enough for a piece.
fn Reader.draw_run(edit self, edit work: Int) -> RunEnd {
  layer = @layers[@layers_done]
  var end = RunEnd.empty
  for row in @atlas.value.shapes_in(layer.id, @runs[@runs_done], after: @place) {
    // The reader's claims hold between one shape and the next.
    invariant @returned + @drawn[@sent..] == text_of_shapes(@atlas.value, @tile, @looked_at)
    invariant every found in @looked_at { @layers.has(found.0) }

    (name, entry) = (row.key(), row.value())
    prove identical(@atlas.value.entry_named(name), some(entry))
    if entry.layer != layer.id { panic("the index gave a shape of another layer") }
    line = entry.shape.line_in(@tile, layer.label(name))
    @drawn.extend(line)
    prove line_of(@atlas.value, @tile, layer, name) == line.bytes
    @looked_at = proof_only(@looked_at + [(layer, name)])
    work += 1 + entry.shape.point_count()
    if work >= work_per_piece or @drawn.size >= max_piece_size {
      @place = atlas.place_of(name, entry.shape)
      return :paused
    }

    end = :finished
  }

  @place = none
  end
}

// Moves on to the next run that can have one of the layer's shapes. A margin has hundreds of runs,
// and in most layers nearly all of them are empty.
fn Reader.skip_empty_runs(edit self, edit work: Int) {
  next = @atlas.value.next_home(@layers[@layers_done].id, after: @runs[@runs_done].last)
  @runs_done = match next {
    some(home) => @runs.partition_point(run => run.last < home)
    none => @runs.size
  }

  work += 1
}
