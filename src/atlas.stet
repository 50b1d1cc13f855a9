// The saved shapes and layers.
import server/saved_state
import server/store
import ./cells { Cell }
import ./grid { Tile }
import ./layers { Layer, LayerId, Layers, Settings }
import ./refusal { Refusal }
import ./shape { Shape }

const max_shapes = 1_000_000

// A name is written in tiles as it is, so it has no spaces or control characters.
pub type Name = Text where 1 <= it.size <= 64 and it.bytes.all(byte => byte is '!'..='~')

// Every tile lists a layer's shapes in the order of their places: by cell, then from large to
// small, and then by name.
pub data Place { cell: Cell, smallness: Int, name: Text }

pub Place is Ordered

pub fn place_of(name: Str, shape: Shape) -> Place {
  Place { cell: cells.home(shape.bounds), smallness: -shape.bounds.half_perimeter(), name }
}

// This is before the place of every shape in the cell, and after those in earlier cells.
fn start_of(cell: Cell) -> Place { Place { cell, smallness: Int.min_value(), name: "" } }

// **The index misses nothing.** A tile searches the place of every shape that it would draw.
pub proof fn drawn_shape_is_searched(name: Str, shape: Shape, tile: Tile) {
  claim shape.line_in(tile, name).is_empty()
    or any run in cells.to_search(tile) { run.first <= place_of(name, shape).cell <= run.last }

  if tile.can_show(shape.bounds) { cells.home_is_searched(shape.bounds, tile) }
}

// **No shape is hidden by a larger one around it,** whatever their names.
pub proof fn outer_shape_comes_first(outer: (Text, Shape), inner: (Text, Shape)) {
  require outer.1.bounds.holds(inner.1.bounds), outer.1.bounds != inner.1.bounds
  claim place_of(outer.0, outer.1) < place_of(inner.0, inner.1)

  cells.outer_home_is_no_later(outer.1.bounds, inner.1.bounds)
}

// The layer is kept beside the shape, where cutting and simplifying can't see it.
pub data Entry { layer: LayerId, shape: Shape }

// Before there were layers, a row was just its shape.
pub Entry is store.Row {
  version = 2
  fn upgrade(take old: Shape) -> Entry { Entry { layer: layers.first_base_id, shape: old } }
}

// The layer comes first, so that a search of one never meets the shapes of another.
type IndexKey = (LayerId, Place)

data Indexes { place: store.Index<IndexKey> }

Indexes is store.Indexes<Text, Entry> {
  fn add_keys(edit self, name: Text, entry: Entry) {
    @place.add((entry.layer, place_of(name, entry.shape)))
  }
}

// A large layer has too many rows to remove in one change, least of all when memory is short. So a
// drop only retires the layer's id. Its rows are then leftovers, which are no part of the map and
// are swept away later.
pub type Atlas {
  shapes: store.Table<Text, Entry, store.InMemory, Indexes> = store.Table(max_rows: max_shapes),
  pub readonly layers: Layers = Layers(),
}

pub fn Atlas.new() -> Atlas { Atlas {} }

pub Atlas is store.Tables

pub Atlas is saved_state.Stored {
  fn rules(_before: Atlas, _after: Atlas, edit _tx: saved_state.Tx) {}
}

pub const database = saved_state.Database<Atlas>.new()

pub spec fn Atlas.entry_named(self, name: Str) -> Entry? { @shapes.row(name) }

pub type Edit =
  | put(name: Name, layer: Name, shape: Shape)
  | delete(name: Name)
  | layer(name: Name, settings: Settings)
  | drop(layer: Name)

pub type Outcome = added | replaced | deleted | dropped(Size) | refused(Refusal)

// Whether the map has this shape in this layer. A leftover is in none.
spec fn Atlas.holds(self, name: Str, layer: Str, shape: Shape) -> Bool {
  @entry_named(name) is some(entry)
    and identical(entry.shape, shape)
    and any each in @layers.all { each.id == entry.layer and each.name == layer }
}

// No row has an id that a later layer could be given.
spec fn Atlas.is_valid(self) -> Bool {
  every name: Text {
    if @entry_named(name) is some(entry) { entry.layer < @layers.next_id }
  }
}

pub proof fn new_atlas_is_valid() { claim Atlas().is_valid() }

pub fn Atlas.apply(edit self, change: Edit) -> Outcome {
  claim if (old self).is_valid() { @is_valid() }

  // **A drop is all or nothing.** Each edit changes just the shapes that it names, and one that is
  // refused changes none. In particular, a new layer never gets a dropped one's shapes.
  claim if (old self).is_valid() {
    every name: Text, layer: Text, shape: Shape {
      was_held = (old self).holds(name, layer, shape)
      @holds(name, layer, shape) == match change {
        _ if result is :refused(_) => was_held
        :put(put_name, put_layer, put_shape) if put_name == name =>
          layer == put_layer and identical(shape, put_shape)
        :delete(deleted) if deleted == name => false
        :drop(dropped) if dropped == layer => false
        else => was_held
      }
    }
  }

  claim if result is :refused(_) or change is :put(_, _, _) | :delete(_) {
    identical(@layers, old @layers)
  }

  // However large the layer or full the map, only an unknown layer can't be dropped.
  claim if change is :drop(layer) { (result is :dropped(_)) == (old @layers).has_name(layer) }

  match change {
    :put(name, layer_name, shape) => {
      layer = @layers.id_of(layer_name) else return :refused(:no_such_layer)
      is_new = not @has_shape(name)
      if @is_full() and not @shapes.has(name) {
        @sweep(@leftovers(1))
        if @is_full() { return :refused(:map_full) }
      }

      @shapes.put(name, Entry { layer, shape })
      if is_new { :added } else { :replaced }
    }
    :delete(name) => {
      if not @has_shape(name) { return :refused(:no_such_shape) }
      @shapes.remove(name)
      :deleted
    }
    :layer(name, settings) => {
      is_new = @layers.id_of(name) is none
      @layers.set(name, settings) catch reason { return :refused(reason) }
      if is_new { :added } else { :replaced }
    }
    :drop(name) => {
      retired = @layers.drop(name) catch reason { return :refused(reason) }
      :dropped(@count_in(retired))
    }
  }
}

pub fn Atlas.has_shape(self, name: Str) -> Bool {
  @shapes.read(name, entry => entry.layer) is some(layer) and @layers.has_id(layer)
}

fn Atlas.is_full(self) -> Bool { @shapes.size() >= @shapes.max_rows }

// Removes the rows of those names that are leftovers.
pub fn Atlas.sweep(edit self, names: [Text]) {
  claim identical(@layers, old @layers)
  claim every name: Text {
    identical(@entry_named(name), (old self).entry_named(name))
      or (@entry_named(name) is none
        and (old self).entry_named(name) is some(entry)
        and not @layers.has_id(entry.layer))
  }

  for name in names {
    if not @has_shape(name) { @shapes.remove(name) }
  }
}

// The names of up to `limit` leftovers, all of one layer. It looks at one row of each other layer.
pub fn Atlas.leftovers(self, limit: Size) -> List<Text> {
  var from = layers.first_base_id
  loop {
    [layer] =
      @shapes.all_by(it => it.place).from(from).limit(1).map(row => row.walk_key().0) else return []
    if not @layers.has_id(layer) {
      return @shapes.all_by(it => it.place).under(layer).limit(limit).keys()
    }

    from = layer + 1
  }
}

pub fn Atlas.has_leftovers(self) -> Bool { not @leftovers(1).is_empty() }

pub fn Atlas.leftover_count(self) -> Int {
  @shapes.size() - @layers.all.sum(layer => @count_in(layer.id))
}

// The names of the next rows, whether or not they're leftovers.
pub fn Atlas.names_after(self, last: Str, limit: Size) -> List<Text> {
  @shapes.all().after(last).limit(limit).keys()
}

// Each layer in painting order, with its number of shapes.
pub fn Atlas.listing(self) -> List<(Layer, Size)> {
  @layers.all.map(layer => (layer, @count_in(layer.id)))
}

fn Atlas.count_in(self, layer: LayerId) -> Size {
  @shapes.all_by(it => it.place).under(layer).count()
}

// The layer's shapes whose homes are in the run, or those of them that follow `after`.
pub fn Atlas.shapes_in(
  self,
  layer: LayerId,
  run: cells.Run,
  after: Place?,
) -> store.Iter<Text, Entry, store.InMemory, store.ByIndex<IndexKey>> {
  (start, end) = (after else start_of(run.first), start_of(run.last + 1))
  @shapes.all_by(it => it.place).after((layer, start)).before((layer, end))
}

// The first cell after this one that is home to a shape of the layer.
pub fn Atlas.next_home(self, layer: LayerId, after: Cell) -> Cell? {
  rest = @shapes.all_by(it => it.place).from((layer, start_of(after + 1))).through(layer)
  rest.limit(1).map(row => row.walk_key().1.cell).first()
}
