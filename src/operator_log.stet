// The lines that the operator reads on standard error. NOTES.md says which requests get one.
import logging
import system
import ./protocol { Handover, Reply, Request }
import ./queue { Chain, Token }
import ./refusal { Refusal }
import ./state { Name }

// The logger cuts a field off at 1,000 bytes, and this many heads always fit.
const max_logged_heads = 128

type Fields = List<(LogLine, LogLine)>

pub fn log_outcome(request: Request, reply: Reply) {
  match (request, reply) {
    (_, :refused(refusal)) => log_refusal(request, refusal)
    (:recover(name), :chains(chains)) =>
      logging.info("recovering a queue", recovery_fields(name, chains))
    (:change(:takeover(name), _), :taken(Handover { token, chains, .. })) => {
      var fields = recovery_fields(name, chains)
      fields.push(("token", "{token}"))
      logging.info("taking a queue over", fields)
    }
    (:change(:removal(name), _), :done) => logging.info("removing a queue", [("queue", "{name}")])
    else => {}
  }
}

// Operators know this line by its words, in which "the log" is the WAL.
pub fn log_failed_write(error: system.FsError) {
  logging.error("can't write to the log", [("reason", "{error}")])
}

fn log_refusal(request: Request, refusal: Refusal) {
  match request {
    :change(:pop(name, chain), token) => if refusal is :not_owner {
      logging.warn("rejected a pop", refusal_fields(name, refusal, chain.head, token))
    }
    :change(:used(name, head), token) =>
      logging.warn("rejected a completion", refusal_fields(name, refusal, head, token))
    :change(:takeover(name), _) =>
      logging.warn("rejected a takeover", refusal_fields(name, refusal))
    :change(:removal(name), _) => logging.warn("rejected a removal", refusal_fields(name, refusal))
    :recover(name) => logging.warn("rejected a recovery", refusal_fields(name, refusal))
    :change(:open(_, _), _) | :list => {}
  }
}

// Only a pop or a completion has a head or a token.
fn refusal_fields(name: Name, refusal: Refusal, head: u16? = none, token: Token? = none) -> Fields {
  var fields: Fields = [("queue", "{name}")]
  if head is some(reported) { fields.push(("head", "{reported}")) }
  fields.push(("reason", "{refusal.name}"))
  if token is some(sent) { fields.push(("token", "{sent}")) }
  fields
}

fn recovery_fields(name: Name, chains: [Chain]) -> Fields {
  heads = chains.first_items(max_logged_heads).map(chain => "{chain.head}").join(" ")
  [("queue", "{name}"), ("in_flight", "{chains.size}"), ("heads", "{heads}")]
}
