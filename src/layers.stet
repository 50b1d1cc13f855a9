// The map's layers, in painting order.
import server/store
import ./atlas { Name }
import ./grid { max_zoom, Zoom }
import ./refusal { Refusal }

const max_layers = 256

pub const base = "base"

pub type Order = Int where 0 <= it <= 1000

// Where a layer is painted, and the zooms that show it.
pub data Settings { order: Order, first: Zoom, last: Zoom } where first <= last

pub fn Settings.of(order: Int, first: Int, last: Int) -> Settings? {
  if first > last { return none }
  Settings { order: try Order.of(order), first: try Zoom.of(first), last: try Zoom.of(last) }
}

// Shapes refer to their layer by its id. No id is used twice, so a dropped shape never comes back.
pub type LayerId = Int

pub const first_base_id = 0

pub data Layer { name: Name, id: LayerId, settings: Settings }

// How a tile's line for one of the layer's shapes begins.
pub fn Layer.label(self, shape: Str) -> Text {
  if @name == base { shape } else { "{shape} IN {@name}" }
}

pub type Layers { pub readonly all: List<Layer>, next_id: LayerId }

pub Layers is store.Row

pub fn Layers.new() -> Layers {
  settings = Settings { order: 0, first: 0, last: max_zoom }
  Layers { all: [Layer { name: base, id: first_base_id, settings }], next_id: first_base_id + 1 }
}

pub fn Layers.id_of(self, name: Str) -> LayerId? {
  @all.first_where(layer => layer.name == name)?.id
}

pub fn Layers.has_id(self, id: LayerId) -> Bool { @all.any(layer => layer.id == id) }

// The layers that a request is for.
pub type Choice = every_layer | only(Set<Text>)

fn Choice.has(self, name: Str) -> Bool {
  match self {
    :every_layer => true
    :only(names) => names.has(name)
  }
}

// The layers that a tile of this zoom has, in painting order.
pub fn Layers.shown(self, zoom: Zoom, choice: Choice) -> List<Layer> fails Refusal {
  if choice is :only(names) and names.any(name => @id_of(name) is none) {
    fail Refusal.no_such_layer
  }

  @all.filter(
    layer => choice.has(layer.name) and layer.settings.first <= zoom <= layer.settings.last
  )
}

// Makes or changes a layer. One that is changed keeps its id, and so its shapes.
pub fn Layers.set(edit self, name: Name, settings: Settings) fails Refusal {
  if @all.find_where(layer => layer.name == name) is some(at) {
    @all[at].settings = settings
  } else {
    if @all.size >= max_layers { fail Refusal.too_many_layers }
    @all.push(Layer { name, id: @next_id, settings })
    @next_id += 1
  }

  @all.sort_by(layer => (layer.settings.order, layer.name[..]))
}

// Retires the layer's id, and returns it. Base stays, under a new one.
pub fn Layers.drop(edit self, name: Str) -> LayerId fails Refusal {
  at = @all.find_where(layer => layer.name == name) else fail Refusal.no_such_layer
  if name != base { return @all.remove(at).id }
  retired = replace(edit @all[at].id, @next_id)
  @next_id += 1
  retired
}
