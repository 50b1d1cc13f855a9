// The requests that clients send, and the text of the replies. README.md describes both.
import ./atlas { Edit, Name, Outcome }
import ./grid { Margin, Tile }
import ./layers { Choice, Layer, Settings }
import ./refusal { Refusal }
import ./schedule { Frame, Id }
import ./shape { Shape }
import ./viewport { Viewport }
import ./wkt

// This leaves room for the largest shape, at 24 bytes a point.
pub const max_line_size = 4 << 20

pub type Request =
  | change(Edit)
  | tile(id: Id, tile: Tile, choice: Choice)
  | cancel(id: Id)
  | view(Viewport)
  | layers

// ## Requests

pub fn parse(line: [u8]) -> Request fails Refusal {
  (command, rest) = (line.utf8() else fail Refusal.unknown_command).cut(' ')
  arguments = rest else ""
  match command {
    "PUT" => {
      (name, text) = arguments.cut(' ')
      :change(parse_put(parse_name(name), text else ""))
    }
    "DELETE" => :change(:delete(parse_name(arguments)))
    "LAYER" => {
      (name, numbers) = cut_word(arguments)
      :change(:layer(parse_name(name), parse_settings(numbers)))
    }
    "DROP" => :change(:drop(parse_name(arguments)))
    "LAYERS" => if arguments.is_blank() { :layers } else { fail Refusal.bad_syntax }
    "TILE" => parse_tile(arguments)
    "CANCEL" => {
      [id] = parse_numbers(arguments) else fail Refusal.bad_syntax
      :cancel(to_id(id))
    }
    "VIEW" => {
      [zoom, left, top, right, bottom] = parse_numbers(arguments) else fail Refusal.bad_syntax
      :view(Viewport.of(zoom, left, top, right, bottom) else fail Refusal.out_of_range)
    }
    else => fail Refusal.unknown_command
  }
}

fn parse_put(name: Name, text: Str) -> Edit {
  (layer, shape) = if cut_word(text) is ("IN", rest) { cut_word(rest) } else { (layers.base, text) }
  :put(name, parse_name(layer), Shape(wkt.parse(shape)))
}

// Bad syntax is reported before a bad name, and that before a number that is out of range.
fn parse_tile(text: Str) -> Request {
  (before_names, names) = text.cut_text(" IN ")
  (numbers, after_margin) = before_names.cut_text(" MARGIN ")
  [id, zoom, column, row] = parse_numbers(numbers) else fail Refusal.bad_syntax
  margin_text = (after_margin else "0").trim()
  if not is_whole_number(margin_text) { fail Refusal.bad_syntax }
  choice: Choice = if names is some(given) { :only(parse_names(given)) } else { :every_layer }

  tile = Tile.of(zoom, column, row) else fail Refusal.out_of_range
  margin = Margin.of(parse_whole_number(margin_text)) else fail Refusal.out_of_range
  :tile(to_id(id), Tile { ..tile, margin }, choice)
}

// The first word, and the text after it. Only a space ends a word, as it does a shape's name.
fn cut_word(text: Str) -> (Str, Str) {
  (word, rest) = text[text.skip(0, " ")..].cut(' ')
  if word.is_empty() { fail Refusal.bad_syntax }
  (word, rest else "")
}

fn parse_name(text: Str) -> Name { Name.of(text) else fail Refusal.bad_name }

fn parse_names(text: Str) -> Set<Text> {
  var names = Set<Text>()
  for word in text.split(' ') {
    if not word.is_empty() { names.put(parse_name(word)) }
  }

  if names.is_empty() { fail Refusal.bad_syntax }
  names
}

fn parse_numbers(text: Str) -> List<Int> {
  text.words().map(word => word.to_int() else fail Refusal.bad_syntax)
}

fn parse_settings(text: Str) -> Settings {
  [order, first, last] = text.words().map(parse_whole_number) else fail Refusal.bad_syntax
  Settings.of(order, first, last) else fail Refusal.out_of_range
}

// A whole number that is too long for an Int is out of range, like any other that is too large.
fn parse_whole_number(word: Str) -> Int {
  if not is_whole_number(word) { fail Refusal.bad_syntax }
  word.to_int() else fail Refusal.out_of_range
}

// Any number of digits, after at most one sign.
fn is_whole_number(word: Str) -> Bool {
  digits = word.strip_prefix("+") else word.trim_prefix("-")
  not digits.is_empty() and digits.bytes.all(byte => byte.is_digit())
}

fn to_id(number: Int) -> Id { Id.of(number) else fail Refusal.out_of_range }

// ## Replies

// The frames that a request causes come before its OK.
pub fn accepted(frames: [Frame]) -> List<u8> { concat([encode(frames), "OK\n"]) }

pub fn outcome_line(outcome: Outcome) -> Text {
  match outcome {
    :added => "OK added\n"
    :replaced => "OK replaced\n"
    :deleted => "OK deleted\n"
    :dropped(count) => "OK dropped {count}\n"
    :refused(reason) => refusal_line(reason)
  }
}

pub fn listing_line(listing: [(Layer, Size)]) -> Text {
  var line = "OK"
  for (layer, count) in listing {
    Settings { order, first, last } = layer.settings
    line.add(" {layer.name} {order} {first} {last} {count}")
  }

  line + "\n"
}

pub fn refusal_line(reason: Refusal) -> Text { "ERR {reason.name}\n" }

pub fn encode(frames: [Frame]) -> List<u8> {
  var out = List<u8>()
  for frame in frames {
    match frame {
      :data(id, bytes) => {
        out.extend("DATA {id} {bytes.size}\n")
        out.extend(bytes)
        out.push('\n')
      }
      :done(id) => out.extend("DONE {id}\n")
      :canceled(id) => out.extend("CANCELED {id}\n")
    }
  }

  out
}
