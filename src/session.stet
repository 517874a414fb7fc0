// One connection's requests and replies. It never touches the socket.
import ./journal { Journal }
import ./protocol { Reply, SessionId }

// A session stops running requests once its unsent replies reach this size. A short request can
// have a long reply, so otherwise a client that doesn't read could fill the server's memory.
const max_unsent_bytes = 64 << 10

pub unique type Session {
  id: SessionId,
  input: List<u8> = [],
  consumed: Size = 0,  // Where the next line begins in `input`.
  has_input_ended: Bool = false,
  held: List<Text> = [],                   // Replies that are waiting for the WAL to be synced.
  pub readonly outbox: Text = "",          // Replies that are ready to send.
  pub readonly has_backlog: Bool = false,  // Whether requests may be waiting for room to reply.
  pub readonly is_finished: Bool = false,  // If so, close the connection after those replies.
} where consumed <= input.size
  // Nothing gets into the outbox except by `release_replies`.
  claim every method except [release_replies] { @outbox == old @outbox or @outbox.is_empty() }
  claim every method { @id == old @id }

pub fn Session.new(id: SessionId) -> Session {
  claim result.outbox.is_empty() and result.held.is_empty()

  Session { id }
}

pub fn Session.receive(edit self, bytes: [u8]) { @input.extend(bytes) }

pub fn Session.end_input(edit self) { @has_input_ended = true }

// No more requests are run, even those that have arrived.
pub fn Session.finish(edit self) { @is_finished = true }

pub fn Session.clear_outbox(edit self) { @outbox = "" }

// Carries out the requests that have arrived, and holds their replies.
pub fn Session.run_requests(edit self) {
  claim @outbox == old @outbox

  // Each reply is formatted once, before the next request is run, and held in that order.
  claim @held == old @held + protocol.format.calls.filter_map(call => call.result)
  claim before protocol.format(reply) {
    last Session.run_next_request returned some(latest) and latest == reply
  }

  claim before Session.run_next_request(_) {
    protocol.format.calls.size == Session.run_next_request.calls.size
  }

  claim protocol.format.calls.size
    == Session.run_next_request.calls.count(call => call.result is some(some(_)))

  var unsent_bytes = @outbox.size
  while not @is_finished {
    @has_backlog = unsent_bytes >= max_unsent_bytes
    if @has_backlog { return }

    reply = @run_next_request() else {
      @is_finished = @has_input_ended
      return
    }

    text = protocol.format(reply)
    unsent_bytes += text.size
    @held.push(text)

    // The client may be speaking another protocol, so its later lines mustn't run as commands.
    @is_finished = reply is :refused(:unknown_command | :line_too_long)
  }
}

// Moves the held replies to the outbox. If the sync failed, each becomes `ERR unconfirmed`, since
// even a listing or a refusal may rest on a change that a power failure would undo.
pub fn Session.release_replies(edit self, is_synced: Bool) {
  claim if is_synced {
    @outbox == old @outbox + (old @held).flat_map(reply => reply.bytes)
  }

  claim if not is_synced {
    @outbox == old @outbox + (old @held).flat_map(_ => "ERR unconfirmed\n".bytes)
  }

  claim @held.is_empty()

  for reply in @held {
    @outbox.add(if is_synced { reply } else { protocol.format(:refused(:unconfirmed)) })
  }

  @held = []  // `clear` would keep a burst's memory for as long as the client stays.
}

// Returns none if no whole line has arrived.
fn Session.run_next_request(edit self) -> Reply? {
  // The journal is given just what was parsed from a line, and its reply is passed on as it is.
  claim after protocol.parse(_) returned request { Journal.execute(_, request) called }
  claim before Journal.execute(session, request) {
    session == old @id and last protocol.parse returned request and Journal.execute never called
  }

  claim every Journal.execute(_, _) returned reply { result == reply }
  claim if Journal.execute never called { result is none | some(:refused(_)) }
  claim if protocol.parse called { result is not none }

  // A line needs its newline. A backend that dies while it sends `USED disk 12` hasn't used head 1.
  rest = @input[@consumed..]
  end = rest.first_items(protocol.max_line_size).find('\n') else {
    if rest.size > protocol.max_line_size { return :refused(:line_too_long) }

    // Keep just the unfinished line. A `streams.LineReader` would keep the whole last read.
    unfinished = copy rest
    @consumed = 0
    @input = unfinished
    return none
  }

  @consumed += end + 1
  request = protocol.parse(rest[..end]) catch refusal { return :refused(refusal) }
  Journal.execute(@id, request)
}
