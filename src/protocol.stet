// Parses requests and formats replies. README.md describes both.
import ./queue { Chain, QueueSize, Token }
import ./refusal { Refusal }
import ./state { Change, Name }

pub const max_line_size = 256

// The connection that a request came on. No two ever have the same id.
pub type SessionId = distinct Int

// Only a pop or a completion is ever sent with a token.
pub type Request = change(Change, Token?) | recover(name: Name) | list

pub data Summary { name: Name, size: QueueSize, in_flight: Size }

// What a new backend is told. `furthest` is none if the queue was never popped.
pub data Handover { token: Token, furthest: u16?, chains: List<Chain> }

pub type Reply =
  | done
  | chains(List<Chain>)
  | taken(Handover)
  | queues(List<Summary>)
  | refused(Refusal)

pub fn parse(line: [u8]) -> Request fails Refusal {
  text = line.utf8_lossy()  // No word allows U+FFFD, so a stray byte is blamed on its own word.
  match text.words().list()[..] {
    ["OPEN", name, size] => :change(:open(parse_name(name), parse_size(size)), none)
    ["POP", name, head, index] => :change(parse_pop(name, head, index), none)
    ["POP", name, head, index, token] => :change(parse_pop(name, head, index), parse_token(token))
    ["USED", name, head] => :change(parse_used(name, head), none)
    ["USED", name, head, token] => :change(parse_used(name, head), parse_token(token))
    ["TAKE", name] => :change(:takeover(parse_name(name)), none)
    ["DROP", name] => :change(:removal(parse_name(name)), none)
    ["RECOVER", name] => :recover(parse_name(name))
    ["LIST"] => :list
    ["OPEN" | "POP" | "USED" | "TAKE" | "DROP" | "RECOVER" | "LIST", ..] => fail :bad_arguments
    else => fail :unknown_command
  }
}

fn parse_pop(name: Str, head: Str, index: Str) -> Change fails Refusal {
  :pop(parse_name(name), Chain { head: parse_head(head), index: parse_index(index) })
}

fn parse_used(name: Str, head: Str) -> Change fails Refusal {
  :used(parse_name(name), parse_head(head))
}

fn parse_name(word: Str) -> Name fails Refusal { Name.of(word) else fail :bad_name }

fn parse_size(word: Str) -> QueueSize fails Refusal {
  QueueSize.of(word.parse_digits(10) else fail :bad_size) else fail :bad_size
}

fn parse_token(word: Str) -> Token fails Refusal {
  Token.of(word.parse_digits(10) else fail :bad_token) else fail :bad_token
}

fn parse_head(word: Str) -> u16 fails Refusal { parse_u16(word) else fail :bad_head }
fn parse_index(word: Str) -> u16 fails Refusal { parse_u16(word) else fail :bad_index }
fn parse_u16(word: Str) -> u16? { u16.of(try word.parse_digits(10)) }

// A listing's count comes first, so that a client can tell a whole one from one that was cut short.
pub fn format(reply: Reply) -> Text {
  // Only an accepted change is told a plain `OK`, and a listing has each of its items, in order.
  claim (result == "OK\n") == (reply is :done)
  claim if reply is :chains(chains) {
    result == "OK {chains.size}\n" + chains.flat_map(chain => "{chain.head} {chain.index}\n".bytes)
  }

  claim if reply is :taken(Handover { token, furthest, chains }) {
    heading = match furthest {
      some(index) => "OK {chains.size} {token} {index}\n"
      none => "OK {chains.size} {token} none\n"
    }

    result == heading + chains.flat_map(chain => "{chain.head} {chain.index}\n".bytes)
  }

  claim if reply is :queues(rows) {
    result
      == "OK {rows.size}\n" + rows.flat_map(row => "{row.name} {row.size} {row.in_flight}\n".bytes)
  }

  claim if reply is :refused(refusal) { result == "ERR {refusal.name}\n" }

  match reply {
    :done => "OK\n"
    :chains(chains) => list_chains("OK {chains.size}\n", chains)
    :taken(Handover { token, furthest, chains }) => {
      shown = if furthest is some(index) { "{index}" } else { "none" }
      list_chains("OK {chains.size} {token} {shown}\n", chains)
    }
    :queues(rows) => {
      var text = "OK {rows.size}\n"
      for row in rows { text.add("{row.name} {row.size} {row.in_flight}\n") }
      text
    }
    :refused(refusal) => "ERR {refusal.name}\n"
  }
}

fn list_chains(heading: Str, chains: [Chain]) -> Text {
  var text: Text = heading
  for chain in chains { text.add("{chain.head} {chain.index}\n") }
  text
}
