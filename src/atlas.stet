// The saved shapes and layers.
import server/saved_state
import server/store
import ./cells { Cell }
import ./grid { Tile }
import ./layers { Layer, Layers, Settings }
import ./refusal { Refusal }
import ./shape { Shape }

const max_shapes = 1_000_000

// A name is written in tiles as it is, so it has no spaces or control characters.
pub type Name = Text where 1 <= it.size <= 64 and it.bytes.all(byte => byte is '!'..='~')

// Every tile lists its shapes in the order of their places.
pub type Place = (Cell, Text)

pub fn place_of(name: Str, shape: Shape) -> Place { (cells.home(shape.bounds), name) }

// **The index misses nothing.** A tile searches the place of every shape that it would draw.
pub proof fn drawn_shape_is_searched(name: Str, shape: Shape, tile: Tile) {
  claim shape.line_in(tile, name).is_empty()
    or any run in cells.to_search(tile) { run.first <= place_of(name, shape).0 <= run.last }

  if tile.can_show(shape.bounds) { cells.home_is_searched(shape.bounds, tile) }
}

data Indexes { place: store.Index<Place> }

Indexes is store.Indexes<Text, Shape> {
  fn add_keys(edit self, name: Text, shape: Shape) { @place.add(place_of(name, shape)) }
}

pub type Atlas {
  shapes: store.Table<Text, Shape, store.InMemory, Indexes> = store.Table(max_rows: max_shapes),
  pub readonly layers: Layers = Layers(),
}

pub fn Atlas.new() -> Atlas { Atlas {} }

pub Atlas is store.Tables

pub Atlas is saved_state.Stored {
  fn rules(_before: Atlas, _after: Atlas, edit _tx: saved_state.Tx) {}
}

pub const database = saved_state.Database<Atlas>.new()

pub spec fn Atlas.shape_named(self, name: Str) -> Shape? { @shapes.row(name) }

pub type Edit =
  | put(name: Name, shape: Shape)
  | delete(name: Name)
  | layer(name: Name, settings: Settings)

pub type Outcome = added | replaced | deleted | refused(Refusal)

// An edit that is refused changes nothing.
pub fn Atlas.apply(edit self, change: Edit) -> Outcome {
  match change {
    :put(name, shape) => {
      is_new = not @shapes.has(name)
      if is_new and @shapes.size() >= @shapes.max_rows { return :refused(:map_full) }
      @shapes.put(name, shape)
      if is_new { :added } else { :replaced }
    }
    :delete(name) => {
      if not @shapes.has(name) { return :refused(:no_such_shape) }
      @shapes.remove(name)
      :deleted
    }
    :layer(name, settings) => {
      is_new = @layers.id_of(name) is none
      @layers.set(name, settings) catch reason { return :refused(reason) }
      if is_new { :added } else { :replaced }
    }
  }
}

// Each layer in painting order, with its number of shapes.
pub fn Atlas.listing(self) -> List<(Layer, Size)> {
  @layers.all.map(layer => (layer, if layer.name == layers.base { @shapes.size() } else { 0 }))
}

// The shapes whose homes are in the run, or those of them that follow `after`.
pub fn Atlas.shapes_in(
  self,
  run: cells.Run,
  after: Place?,
) -> store.Iter<Text, Shape, store.InMemory, store.ByIndex<Place>> {
  @shapes.all_by(it => it.place).after(after else (run.first, "")).through(run.last)
}
