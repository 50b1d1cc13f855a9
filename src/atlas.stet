// The saved shapes.
import server/saved_state
import server/store
import ./geometry { Geometry }
import ./refusal { Refusal }

const max_shapes = 1_000_000

// A name is written in tiles as it is, so it has no spaces or control characters.
pub type Name = Text where 1 <= it.size <= 64 and it.bytes.all(byte => byte is '!'..='~')

pub type Atlas { shapes: store.Table<Text, Geometry> = store.Table(max_rows: max_shapes) }

pub Atlas is store.Tables

pub Atlas is saved_state.Stored {
  fn rules(_before: Atlas, _after: Atlas, edit _tx: saved_state.Tx) {}
}

pub const database = saved_state.Database<Atlas>.new()

pub type Edit = put(name: Name, shape: Geometry) | delete(name: Name)
pub type Outcome = added | replaced | deleted | refused(Refusal)

// An edit that is refused changes nothing.
pub fn Atlas.apply(edit self, change: Edit) -> Outcome {
  match change {
    :put(name, shape) => {
      is_new = not @shapes.has(name)
      if is_new and @shapes.size() >= @shapes.max_rows { return :refused(:map_full) }
      @shapes.put(name, shape)
      if is_new { :added } else { :replaced }
    }
    :delete(name) => {
      if not @shapes.has(name) { return :refused(:no_such_shape) }
      @shapes.remove(name)
      :deleted
    }
  }
}
