// The map's layers, in painting order.
import server/store
import ./atlas { Name }
import ./grid { max_zoom, Zoom }
import ./refusal { Refusal }

const max_layers = 256

pub const base = "base"

pub type Order = Int where 0 <= it <= 1000

// Where a layer is painted, and the zooms that show it.
pub data Settings { order: Order, first: Zoom, last: Zoom } where first <= last

pub fn Settings.of(order: Int, first: Int, last: Int) -> Settings? {
  if first > last { return none }
  Settings { order: try Order.of(order), first: try Zoom.of(first), last: try Zoom.of(last) }
}

// Shapes refer to their layer by its id. No id is used twice, so a dropped shape never comes back.
pub type LayerId = Int

pub const first_base_id = 0

pub data Layer { name: Name, id: LayerId, settings: Settings }

// How a tile's line for one of the layer's shapes begins.
pub fn Layer.label(self, shape: Str) -> Text {
  if @name == base { shape } else { "{shape} IN {@name}" }
}

pub type Layers { pub readonly all: List<Layer>, pub readonly next_id: LayerId }
  claim @all.size <= 256 and any layer in @all { layer.name == "base" }
  claim every layer in @all { 0 <= layer.id < @next_id }
  // allow(slow-guard): there are at most 256 layers
  claim every i in 0..@all.size {
    every j in 0..i { @all[i].id != @all[j].id and @all[i].name != @all[j].name }
  }

  // allow(slow-guard): there are at most 256 layers
  claim every i in 0..@all.size {
    every j in 0..i { is_painted_before(@all[j], @all[i]) }
  }

pub fn is_painted_before(a: Layer, b: Layer) -> Bool {
  a.settings.order < b.settings.order or (a.settings.order == b.settings.order and a.name < b.name)
}

pub spec fn Layers.has_name(self, name: Str) -> Bool {
  any layer in @all { layer.name == name }
}

// Whether the layer is shown at this zoom, and the request is for it.
pub spec fn Layer.is_wanted(self, zoom: Int, choice: Choice) -> Bool {
  @settings.first <= zoom <= @settings.last
    and if choice is :only(names) { names.has(@name) } else { true }
}

pub Layers is store.Row

pub fn Layers.new() -> Layers {
  settings = Settings { order: 0, first: 0, last: max_zoom }
  Layers { all: [Layer { name: base, id: first_base_id, settings }], next_id: first_base_id + 1 }
}

pub fn Layers.id_of(self, name: Str) -> LayerId? {
  claim (result is not none) == @has_name(name)
  claim every layer in @all { (result == layer.id) == (layer.name == name) }

  @all.first_where(layer => layer.name == name)?.id
}

pub fn Layers.has_id(self, id: LayerId) -> Bool { @all.any(layer => layer.id == id) }

// Each drop retires one id.
pub fn Layers.drop_count(self) -> Int { @next_id - @all.size }

// The layers that a request is for.
pub type Choice = every_layer | only(Set<Text>)

fn Choice.has(self, name: Str) -> Bool {
  match self {
    :every_layer => true
    :only(names) => names.has(name)
  }
}

// The layers that a tile of this zoom has, in painting order.
pub fn Layers.shown(self, zoom: Zoom, choice: Choice) -> List<Layer> fails Refusal {
  claim fails == (choice is :only(names) and any name in names { not @has_name(name) })
  claim if succeeds {
    every layer: Layer {
      result.has(layer) == (@all.has(layer) and layer.is_wanted(zoom, choice))
    }
  }

  // So no layer comes twice.
  claim if succeeds {
    every i in 0..result.size {
      every j in 0..i { is_painted_before(result[j], result[i]) }
    }
  }

  if choice is :only(names) and names.any(name => @id_of(name) is none) {
    fail Refusal.no_such_layer
  }

  @all.filter(
    layer => choice.has(layer.name) and layer.settings.first <= zoom <= layer.settings.last
  )
}

// Makes or changes a layer. One that is changed keeps its id, and so its shapes.
pub fn Layers.set(edit self, name: Name, settings: Settings) fails Refusal {
  claim fails == (not (old self).has_name(name) and old @all.size == 256)
  claim if fails { identical(self, old self) }
  claim if succeeds {
    id = (old self).id_of(name) else old @next_id
    every layer: Layer {
      @all.has(layer)
        == if layer.name == name {
          layer.id == id and layer.settings == settings
        } else {
          (old @all).has(layer)
        }
    }
  }

  claim @next_id >= old @next_id

  if @all.find_where(layer => layer.name == name) is some(at) {
    @all[at].settings = settings
  } else {
    if @all.size >= max_layers { fail Refusal.too_many_layers }
    @all.push(Layer { name, id: @next_id, settings })
    @next_id += 1
  }

  @all.sort_by(layer => (layer.settings.order, layer.name[..]))
}

// Retires the layer's id, and returns it. Base stays, under a new one.
pub fn Layers.drop(edit self, name: Str) -> LayerId fails Refusal {
  claim succeeds == (old self).has_name(name)
  claim if fails { identical(self, old self) }
  claim if succeeds { (old self).id_of(name) == result and not @has_id(result) }
  claim if succeeds {
    every layer: Layer {
      if layer.name != name { @all.has(layer) == (old @all).has(layer) }
    }
  }

  // Only base stays, with its settings.
  claim if succeeds {
    every layer in @all {
      if layer.name == name {
        name == "base"
          and layer.id == old @next_id
          and any before in old @all { before.name == name and before.settings == layer.settings }
      }
    }
  }

  claim @next_id >= old @next_id

  at = @all.find_where(layer => layer.name == name) else fail Refusal.no_such_layer
  if name != base { return @all.remove(at).id }
  retired = replace(edit @all[at].id, @next_id)
  @next_id += 1
  retired
}
