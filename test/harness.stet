// Starts the built server and talks to it, for the scripts in this folder. Each of them runs in an
// empty folder, with the program's path in PROGRAM and a free port in PORT.
import error
import exec
import net
import random
import tasks
import unix
import server/listener

pub type Client { pub socket: net.Conn, connection: listener.Connection }

// What arrived up to some line.
pub data Received { answers: List<Text> = [], bodies: Map<Text, Text> = Map(), size: Int = 0 }

pub fn Received.add(edit self, later: Received) {
  @answers.extend(later.answers)
  for id, body in later.bodies { @bodies.get_or_insert(id, "").add(body) }
  @size += later.size
}

// How many tiles were finished.
pub fn Received.done(self) -> Int { @answers.count(line => line.starts_with("DONE")) }

// What has arrived of a tile's text.
pub fn Received.tile(self, id: Int) -> Text { @bodies.get("{id}") else "" }

// The lines that answer requests.
pub fn Received.replies(self) -> List<Text> {
  @answers.filter(line => line.starts_with("OK") or line.starts_with("ERR"))
}

pub fn Client.new(port: net.Port) -> Client {
  socket = net.connect("127.0.0.1", port)
  connection = listener.wrap_outgoing(socket.id(), 60s)
  Client { socket, connection }
}

pub fn Client.send(edit self, text: Str) { @connection.send_while_reading(text, 64 << 20) }

pub fn Client.line(edit self) -> Text { @connection.read_line(100).utf8_lossy() }

// Waits for the server to close the connection. Returns false if it sends anything first.
pub fn Client.is_closed_in_silence(edit self) -> Bool {
  _ = @connection.read_exact(1) catch :closed { return true }
  false
}

// Reads up to and including the `count`th line that begins with `prefix`.
pub fn Client.read_until(
  edit self,
  prefix: Str,
  count: Int = 1,
  pause_per_frame: Duration = 0s,
) -> Received {
  var received = Received {}, left = count
  while left > 0 {
    line = @line()
    if line.words().list() is ["DATA", id, size_text] {
      size = size_text.to_int() else panic("a bad size")
      received.bodies.get_or_insert(id, "")
        .add(@connection.read_exact(size + 1)[..size].utf8_lossy())
      received.size += size
      if pause_per_frame > 0s { _ = tasks.sleep(pause_per_frame) }
    } else {
      received.answers.push(line)
    }

    if line.starts_with(prefix) { left -= 1 }
  }

  received
}

// Reads up to and including the answer to the `count`th request.
pub fn Client.read_answers(edit self, count: Int) -> Received {
  var received = Received {}, left = count
  while left > 0 {
    more = @read_until("")
    left -= more.replies().size
    received.add(more)
  }

  received
}

pub fn Client.ask(edit self, request: Str, expected: Str) {
  @send("{request}\n")
  reply = @line()
  if reply != expected { panic("expected {expected}, but got {reply}") }
}

// Asks for a tile, such as "20 0 0 MARGIN 64", and returns its text.
pub fn Client.tile(edit self, id: Int, request: Str) -> Text {
  @ask("TILE {id} {request}", "OK")
  @finish_tile(id)
}

// Returns the text of the connection's only unfinished tile, of which nothing has been read yet.
pub fn Client.finish_tile(edit self, id: Int, pause_per_frame: Duration = 0s) -> Text {
  @read_until("DONE {id}", 1, pause_per_frame).tile(id)
}

// Random points all over the world, which can't be simplified and cross every large tile.
pub fn scribble(count: Int) -> Text {
  var rng = random.new(1)
  middle = List.filled_by(count - 2, _ => "{rng.below(1 << 32)}  {rng.below(1 << 32)}")
  "(0 0, {middle.join(", ")}, 0 0)"
}

// Returns false if the server has no memory for the shape.
pub fn Client.put(edit self, name: Str, shape: Str) -> Bool {
  @send("PUT {name} {shape}\n")
  reply = @line()
  if reply is not "OK added" | "OK replaced" | "ERR not_saved" { panic("a PUT got {reply}") }
  reply.starts_with("OK")
}

pub data Put { name: Text, shape: Text, layer: Text = "base" }

pub fn Put.request(self) -> Text {
  if @layer == "base" { "PUT {@name} {@shape}\n" } else { "PUT {@name} IN {@layer} {@shape}\n" }
}

pub fn random_point(edit rng: random.Rng) -> Text {
  "POINT ({rng.below(1 << 32)} {rng.below(1 << 32)})"
}

// Each is a point at random, or a scribble if a shape has several points. Its name is 64 random hex
// digits, which is the longest.
pub fn random_puts(
  edit rng: random.Rng,
  count: Int,
  layer: Str = "base",
  points: Int = 1,
) -> List<Put> {
  line: Text? = if points > 1 { "LINESTRING {scribble(points)}" } else { none }
  names = List.filled_by(count, _ => List.filled_by(8, _ => rng.below(1 << 32).hex(8)).join(""))
  names.map(name => Put { name, shape: line else random_point(edit rng), layer })
}

// Sends new shapes together, and returns the names of those that the server had memory for.
fn Client.upload(edit self, puts: [Put]) -> List<Text> {
  @send(puts.map(put => put.request()).join(""))
  var saved = List<Text>()
  for i, answer in @read_until("", puts.size).answers {
    if answer is not "OK added" | "ERR not_saved" { panic("a PUT got {answer}") }
    if answer == "OK added" { saved.push(puts[i].name) }
  }

  saved
}

// Puts new shapes, which all have to fit.
pub fn Client.put_all(edit self, puts: [Put]) {
  for batch in puts.chunks(10_000) {
    if @upload(batch).size < batch.size { panic("a PUT was refused") }
  }
}

// Puts random shapes until there are `most`, or some are refused for lack of memory. Returns the
// names that were saved.
pub fn Client.fill(
  edit self,
  edit rng: random.Rng,
  most: Int,
  layer: Str = "base",
  points: Int = 1,
) -> List<Text> {
  var saved = List<Text>()
  while saved.size < most {
    count = min(5000.ceil_div(points), most - saved.size)
    added = @upload(random_puts(edit rng, count, layer, points))
    saved += added
    if added.size < count { break }
  }

  saved
}

// The names of a tile's shapes, sorted.
pub fn names_in(tile: Str) -> List<Text> { tile.lines().map(line => "{line.cut(' ').0}").sorted() }

pub fn with_server(
  port: net.Port,
  folder: Str,
  memory: Setting,
  is_killed: Bool = false,
  check: fn() fails listener.EndReason | error.Error,
) {
  program = Env.get("PROGRAM") else panic("PROGRAM isn't set")
  command = exec.any_program(program, ["--listen", "127.0.0.1:{port}", "--data", folder])
  options = exec.Start {
    output: :pipe,
    error: :inherit,
    settings: [exec.EnvVar { name: "STET_MEMORY", value: memory }],
  }

  :started(server) = exec.start(command, options) else panic("the server didn't start")
  if Exec.stream(server, :output)?.next() is none { panic("the server didn't start") }

  check()
  if is_killed {
    _ = exec.stop(server, :kill, 30s)
    return
  }

  // On Windows, :term is a kill.
  stopped = exec.stop(server, :term, 30s)
  if stopped is not :exited(0) and Process.system() is not :windows {
    panic("the server didn't stop cleanly")
  }
}
