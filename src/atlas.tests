// Compares the atlas with a plain model of README.md, in which a drop removes its shapes at once.
import random
import ./geometry { Point }
import ./layers { Choice }
import ./reader { Reader }

// The map is small, so that it's often full.
const capacity = 5
const layer_names: List<Name> = ["base", "a", "B"]
const shape_names: List<Name> = ["a", "b", "c", "d", "e", "f", "g", "h"]

// Every shape is the same point, so within a layer they come by name.
type Model { settings: Map<Text, Settings>, layer_of: Map<Text, Text> = Map() }

fn Model.apply(edit self, change: Edit) -> Outcome {
  match change {
    :put(name, layer, _) => {
      if not @settings.has(layer) { return :refused(:no_such_layer) }
      was_there = @layer_of.has(name)
      if not was_there and @layer_of.size == capacity { return :refused(:map_full) }
      @layer_of[name] = layer
      if was_there { :replaced } else { :added }
    }
    :delete(name) => if @layer_of.swap_remove(name) is none {
      :refused(:no_such_shape)
    } else {
      :deleted
    }
    :layer(name, settings) => {
      was_there = @settings.has(name)
      @settings[name] = settings
      if was_there { :replaced } else { :added }
    }
    :drop(name) => {
      if not @settings.has(name) { return :refused(:no_such_layer) }
      before = @layer_of.size
      @layer_of.retain((_, layer) => layer != name)
      if name != "base" { _ = @settings.swap_remove(name) }
      :dropped(before - @layer_of.size)
    }
  }
}

fn Model.listing(self) -> List<(Text, Settings, Int)> {
  rows = @settings.map(
    (name, settings) => (name, settings, @layer_of.count((_, layer) => layer == name))
  )
  rows.sorted_by(row => (row.1.order, row.0[..]))
}

// Returns none if the request is refused. No names means every layer.
fn Model.tile(self, zoom: Int, names: [Text]) -> Text? {
  if names.any(name => not @settings.has(name)) { return none }
  var text = ""
  for (layer, settings, _) in @listing() {
    if zoom < settings.first or zoom > settings.last { continue }
    if not names.is_empty() and not names.has(layer) { continue }
    for name in shape_names {
      if @layer_of.get(name) != layer { continue }
      text.add(
        if layer == "base" { "{name} POINT (0 0)\n" } else { "{name} IN {layer} POINT (0 0)\n" }
      )
    }
  }

  text
}

fn Atlas.tile(self, zoom: Int, names: [Text]) -> Text? {
  choice: Choice = if names.is_empty() { :every_layer } else { :only(Set.of(names)) }
  var reading = Reader(Frozen.of(copy self), Tile { zoom, column: 0, row: 0 }, choice) catch _ {
    return none
  }

  piece = reading.next_piece()
  expect piece.is_last
  piece.bytes.utf8_lossy()
}

fn random_edit(edit rng: random.Rng) -> Edit {
  (name, layer) = (shape_names[rng.below(shape_names.size)], layer_names[rng.below(3)])
  match rng.below(12) {
    0 => :delete(name)
    1 => :drop(layer)
    2 | 3 =>
      :layer(layer, Settings { order: rng.below(2), first: rng.below(2), last: 1 + rng.below(2) })
    else => :put(name, layer, Shape(:point(Point { x: 0, y: 0 })))
  }
}

test "answers, listings and tiles are the model's, whenever leftovers are swept" (seed: u64) {
  var rng = random.new(seed), map = Atlas { shapes: store.Table(max_rows: capacity) }
  var model = Model {
    settings: Map.of_pairs([("base", Settings { order: 0, first: 0, last: 20 })]),
  }

  for _ in 0..60 {
    change = random_edit(edit rng)
    expect map.apply(change) == model.apply(change)
    if rng.below(6) == 0 { map.sweep(map.names_after(shape_names[rng.below(4)], 3)) }
    expect map.shapes.size() <= capacity
    expect map.listing().map(((layer, count)) => ("{layer.name}", layer.settings, Int(count)))
      == model.listing()
    (zoom, names) = (rng.below(4), List.filled_by(rng.below(3), _ => "{layer_names[rng.below(3)]}"))
    expect map.tile(zoom, names) == model.tile(zoom, names)
  }

  while map.has_leftovers() { map.sweep(map.leftovers(2)) }
  expect map.shapes.size() == model.layer_of.size
}
