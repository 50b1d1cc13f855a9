// Saves a connection's edits in batches, so that an upload doesn't wait for the disk once for each
// shape.
import server/listener
import server/rules
import ./atlas { database, Edit, Outcome }
import ./memory { Allowance }
import ./protocol
import ./refusal { Refusal }
import ./sender { Sender }

const max_batch_edits = 1000
const max_batch_bytes = 1 << 20

// Saves `first` and the edits that have already arrived after it. Returns once they're on disk.
pub fn save_batch(
  edit connection: listener.Connection,
  edit sender: Sender,
  take first: Edit,
) -> List<Outcome> {
  edits = gather_edits(edit connection, first)
  var outcomes = List<Outcome>()
  memory.admit(edit connection, edit sender, edits, (part, allowance) => {
    outcomes += save_together(part, allowance)
  })

  outcomes
}

// Any line that isn't an edit is left for the connection's loop.
fn gather_edits(edit connection: listener.Connection, take first: Edit) -> List<Edit> {
  var edits: List<Edit> = [first], rest = connection.buffered().first_items(max_batch_bytes)
  available = rest.size
  while edits.size < max_batch_edits and rest.cut('\n') is (line, some(after)) {
    if edits.last() is some(:drop(_)) { break }  // A later PUT may need the memory that it frees.
    :change(next) = (protocol.parse(line.strip_suffix("\r") else line) catch _ { break }) else break
    edits.push(next)
    rest = after
  }

  connection.skip(available - rest.size)
  edits
}

fn save_together(edits: [Edit], allowance: Allowance) -> List<Outcome> {
  database.change(rules.no_caller(), (atlas, tx) => {
    allowance.override_store_limit(edit tx)
    edits.map(each => {
      if allowance.refuses(each, atlas) { Outcome.refused(:not_saved) } else { atlas.apply(each) }
    })
  }) catch e {
    Log.line("can't save an edit: {e}")
    reason: Refusal = if e.had_no_effect() { :not_saved } else { :maybe_saved }
    List.filled(edits.size, Outcome.refused(reason))
  }
}
