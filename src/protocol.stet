// The requests that clients send, and the text of the replies. README.md describes both.
import ./atlas { Edit, Name, Outcome }
import ./grid { Tile }
import ./refusal { Refusal }
import ./schedule { Frame, Id }
import ./shape { Shape }
import ./viewport { Viewport }
import ./wkt

// This leaves room for the largest shape, at 24 bytes a point.
pub const max_line_size = 4 << 20

pub type Request = change(Edit) | tile(id: Id, tile: Tile) | cancel(id: Id) | view(Viewport)

// ## Requests

pub fn parse(line: [u8]) -> Request fails Refusal {
  (command, rest) = (line.utf8() else fail Refusal.unknown_command).cut(' ')
  arguments = rest else ""
  match command {
    "PUT" => {
      (name, text) = arguments.cut(' ')
      :change(:put(parse_name(name), Shape(wkt.parse(text else ""))))
    }
    "DELETE" => :change(:delete(parse_name(arguments)))
    "TILE" => {
      [id, zoom, column, row] = parse_numbers(arguments) else fail Refusal.bad_syntax
      :tile(to_id(id), Tile.of(zoom, column, row) else fail Refusal.out_of_range)
    }
    "CANCEL" => {
      [id] = parse_numbers(arguments) else fail Refusal.bad_syntax
      :cancel(to_id(id))
    }
    "VIEW" => {
      [zoom, left, top, right, bottom] = parse_numbers(arguments) else fail Refusal.bad_syntax
      :view(Viewport.of(zoom, left, top, right, bottom) else fail Refusal.out_of_range)
    }
    else => fail Refusal.unknown_command
  }
}

fn parse_name(text: Str) -> Name { Name.of(text) else fail Refusal.bad_name }

fn parse_numbers(text: Str) -> List<Int> {
  text.words().map(word => word.to_int() else fail Refusal.bad_syntax)
}

fn to_id(number: Int) -> Id { Id.of(number) else fail Refusal.out_of_range }

// ## Replies

// The frames that a request causes come before its OK.
pub fn accepted(frames: [Frame]) -> List<u8> { concat([encode(frames), "OK\n"]) }

pub fn outcome_line(outcome: Outcome) -> Text {
  match outcome {
    :added => "OK added\n"
    :replaced => "OK replaced\n"
    :deleted => "OK deleted\n"
    :refused(reason) => refusal_line(reason)
  }
}

pub fn refusal_line(reason: Refusal) -> Text { "ERR {reason.name}\n" }

pub fn encode(frames: [Frame]) -> List<u8> {
  var out = List<u8>()
  for frame in frames {
    match frame {
      :data(id, bytes) => {
        out.extend("DATA {id} {bytes.size}\n")
        out.extend(bytes)
        out.push('\n')
      }
      :done(id) => out.extend("DONE {id}\n")
      :canceled(id) => out.extend("CANCELED {id}\n")
    }
  }

  out
}
