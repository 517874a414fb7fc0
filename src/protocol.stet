// Parses requests and formats replies. README.md describes both.
import ./queue { QueueSize }
import ./refusal { Refusal }
import ./state { Change, Name }

pub const max_line_size = 256

pub type Request = change(Change)

pub type Reply = done | refused(Refusal)

pub fn parse(line: [u8]) -> Request fails Refusal {
  text = line.utf8() else fail :unknown_command
  match text.words().list()[..] {
    ["OPEN", name, size] => :change(:open(parse_name(name), parse_size(size)))
    ["OPEN", ..] => fail :bad_arguments
    else => fail :unknown_command
  }
}

fn parse_name(word: Str) -> Name fails Refusal { Name.of(word) else fail :bad_name }

fn parse_size(word: Str) -> QueueSize fails Refusal {
  QueueSize.of(word.parse_digits(10) else fail :bad_size) else fail :bad_size
}

pub fn format(reply: Reply) -> Text {
  match reply {
    :done => "OK\n"
    :refused(refusal) => "ERR {refusal.name}\n"
  }
}
