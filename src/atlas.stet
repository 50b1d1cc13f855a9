// The saved shapes and layers.
import server/saved_state
import server/store
import ./cells { Cell }
import ./grid { Tile }
import ./layers { Layer, LayerId, Layers, Settings }
import ./refusal { Refusal }
import ./shape { Shape }

const max_shapes = 1_000_000

// A name is written in tiles as it is, so it has no spaces or control characters.
pub type Name = Text where 1 <= it.size <= 64 and it.bytes.all(byte => byte is '!'..='~')

// Every tile lists a layer's shapes in the order of their places.
pub type Place = (Cell, Text)

pub fn place_of(name: Str, shape: Shape) -> Place { (cells.home(shape.bounds), name) }

// **The index misses nothing.** A tile searches the place of every shape that it would draw.
pub proof fn drawn_shape_is_searched(name: Str, shape: Shape, tile: Tile) {
  claim shape.line_in(tile, name).is_empty()
    or any run in cells.to_search(tile) { run.first <= place_of(name, shape).0 <= run.last }

  if tile.can_show(shape.bounds) { cells.home_is_searched(shape.bounds, tile) }
}

// The layer is kept beside the shape, where cutting and simplifying can't see it.
pub data Entry { layer: LayerId, shape: Shape }

// Before there were layers, a row was just its shape.
pub Entry is store.Row {
  version = 2
  fn upgrade(take old: Shape) -> Entry { Entry { layer: layers.first_base_id, shape: old } }
}

// The layer comes first, so that a search of one never meets the shapes of another.
type IndexKey = (LayerId, Cell, Text)

data Indexes { place: store.Index<IndexKey> }

Indexes is store.Indexes<Text, Entry> {
  fn add_keys(edit self, name: Text, entry: Entry) {
    @place.add((entry.layer, place_of(name, entry.shape).0, name))
  }
}

// A large layer has too many rows to remove in one change, least of all when memory is short. So a
// drop only retires the layer's id. Its rows are then leftovers, which are no part of the map and
// are swept away later.
pub type Atlas {
  shapes: store.Table<Text, Entry, store.InMemory, Indexes> = store.Table(max_rows: max_shapes),
  pub readonly layers: Layers = Layers(),
}

pub fn Atlas.new() -> Atlas { Atlas {} }

pub Atlas is store.Tables

pub Atlas is saved_state.Stored {
  fn rules(_before: Atlas, _after: Atlas, edit _tx: saved_state.Tx) {}
}

pub const database = saved_state.Database<Atlas>.new()

pub spec fn Atlas.entry_named(self, name: Str) -> Entry? { @shapes.row(name) }

pub type Edit =
  | put(name: Name, layer: Name, shape: Shape)
  | delete(name: Name)
  | layer(name: Name, settings: Settings)
  | drop(layer: Name)

pub type Outcome = added | replaced | deleted | dropped(Size) | refused(Refusal)

// An edit that is refused changes nothing.
pub fn Atlas.apply(edit self, change: Edit) -> Outcome {
  match change {
    :put(name, layer_name, shape) => {
      layer = @layers.id_of(layer_name) else return :refused(:no_such_layer)
      is_new = not @has_shape(name)
      if @is_full() and not @shapes.has(name) {
        @sweep(@leftovers(1))
        if @is_full() { return :refused(:map_full) }
      }

      @shapes.put(name, Entry { layer, shape })
      if is_new { :added } else { :replaced }
    }
    :delete(name) => {
      if not @has_shape(name) { return :refused(:no_such_shape) }
      @shapes.remove(name)
      :deleted
    }
    :layer(name, settings) => {
      is_new = @layers.id_of(name) is none
      @layers.set(name, settings) catch reason { return :refused(reason) }
      if is_new { :added } else { :replaced }
    }
    :drop(name) => {
      retired = @layers.drop(name) catch reason { return :refused(reason) }
      :dropped(@count_in(retired))
    }
  }
}

fn Atlas.has_shape(self, name: Str) -> Bool {
  @shapes.read(name, entry => entry.layer) is some(layer) and @layers.has_id(layer)
}

fn Atlas.is_full(self) -> Bool { @shapes.size() >= @shapes.max_rows }

// Removes the rows of those names that are leftovers.
pub fn Atlas.sweep(edit self, names: [Text]) {
  for name in names {
    if not @has_shape(name) { @shapes.remove(name) }
  }
}

// The names of up to `limit` leftovers, all of one layer. It looks at one row of each other layer.
pub fn Atlas.leftovers(self, limit: Size) -> List<Text> {
  var from = layers.first_base_id
  loop {
    [layer] =
      @shapes.all_by(it => it.place).from(from).limit(1).map(row => row.walk_key().0) else return []
    if not @layers.has_id(layer) {
      return @shapes.all_by(it => it.place).under(layer).limit(limit).keys()
    }

    from = layer + 1
  }
}

pub fn Atlas.has_leftovers(self) -> Bool { not @leftovers(1).is_empty() }

// The names of the next rows, whether or not they're leftovers.
pub fn Atlas.names_after(self, last: Str, limit: Size) -> List<Text> {
  @shapes.all().after(last).limit(limit).keys()
}

// Each layer in painting order, with its number of shapes.
pub fn Atlas.listing(self) -> List<(Layer, Size)> {
  @layers.all.map(layer => (layer, @count_in(layer.id)))
}

fn Atlas.count_in(self, layer: LayerId) -> Size {
  @shapes.all_by(it => it.place).under(layer).count()
}

// The layer's shapes whose homes are in the run, or those of them that follow `after`.
pub fn Atlas.shapes_in(
  self,
  layer: LayerId,
  run: cells.Run,
  after: Place?,
) -> store.Iter<Text, Entry, store.InMemory, store.ByIndex<IndexKey>> {
  (cell, name) = after else (run.first, "")
  @shapes.all_by(it => it.place).after((layer, cell, name)).through((layer, run.last))
}
