// Reads all that a connection has been sent, as a viewer would. It panics if a frame is too large,
// or belongs to a tile that has ended.

pub data Transcript {
  answers: List<Text> = [],  // the lines that aren't frames
  senders: List<Int> = [],   // the id of each DATA frame
  done: List<Int> = [],
  canceled: List<Int> = [],
  bodies: Map<Int, Text> = Map(),
}

pub fn Transcript.new(text: Str) -> Transcript {
  var seen = Transcript {}, rest = text
  while not rest.is_empty() {
    (line, after) = rest.cut('\n')
    rest = after else panic("an unfinished line")
    match line.words().list() {
      ["DATA", id_text, size_text] => {
        id = seen.unfinished(id_text)
        size = size_text.to_int() else panic("a bad size")
        if not 1 <= size <= 1024 or rest[size] != '\n' { panic("a bad frame") }
        seen.senders.push(id)
        seen.bodies.get_or_insert(id, "").add(rest[..size])
        rest = rest[size + 1..]
      }
      ["DONE", id] => seen.done.push(seen.unfinished(id))
      ["CANCELED", id] => seen.canceled.push(seen.unfinished(id))
      else => seen.answers.push(line)
    }
  }

  seen
}

fn Transcript.unfinished(self, text: Str) -> Int {
  id = text.to_int() else panic("a bad id")
  if @done.has(id) or @canceled.has(id) { panic("a frame of a tile that has ended") }
  id
}

pub fn Transcript.complete(self, id: Int) -> Text {
  if not @done.has(id) { panic("the tile isn't complete") }
  @bodies.get(id) else ""
}
