// The requests that clients send, and the text of the replies. README.md describes both.
import ./atlas { Edit, Name, Outcome }
import ./refusal { Refusal }
import ./shape { Shape }
import ./wkt

// This leaves room for the largest shape, at 24 bytes a point.
pub const max_line_size = 4 << 20

pub type Request = change(Edit)

pub fn parse(line: [u8]) -> Request fails Refusal {
  (command, rest) = (line.utf8() else fail Refusal.unknown_command).cut(' ')
  arguments = rest else ""
  match command {
    "PUT" => {
      (name, text) = arguments.cut(' ')
      :change(:put(parse_name(name), Shape(wkt.parse(text else ""))))
    }
    "DELETE" => :change(:delete(parse_name(arguments)))
    else => fail Refusal.unknown_command
  }
}

fn parse_name(text: Str) -> Name { Name.of(text) else fail Refusal.bad_name }

pub fn outcome_line(outcome: Outcome) -> Text {
  match outcome {
    :added => "OK added\n"
    :replaced => "OK replaced\n"
    :deleted => "OK deleted\n"
    :refused(reason) => refusal_line(reason)
  }
}

pub fn refusal_line(reason: Refusal) -> Text { "ERR {reason.name}\n" }
