// What the journal promises of each request. These are only for the claims on `execute`. A
// reply is judged by the state before its request.
import server/config
import server/wal
import ./journal { RealJournal }
import ./protocol { Handover, Reply, Request, SessionId }
import ./queue { Chain, Token }
import ./refused_pops { RefusedPops, tells_of_a_shortage }
import ./state { Change, Name, State }

// **The reply that each request gets**

// A change that breaks a rule is told which, and `not_owner` comes first. Next, a new pop gets the
// reply of an earlier one that its connection has yet to repeat. Any other change is accepted,
// unless the WAL refused its record, or it needed memory and that was short.
pub spec fn answers_change(
  reply: Reply,
  state: State,
  change: Change,
  token: Token?,
  refused: RefusedPops,
  session: SessionId,
) -> Bool {
  match (state.refusal_of(change), reply) {
    _ if state.shuts_out(change, token) => reply is :refused(:not_owner)
    (some(reason), :refused(given)) => given == reason
    (none, _)
      if change is :pop(name, chain)
        and not state.has_chain(name, chain)
        and refused.get(session, name) is some(first)
        and first.chain != chain => reply is :refused(given) and given == first.reason
    (none, :done) => change is not :takeover(_)
    (none, :taken(given)) => change is :takeover(name) and hands_over(given, state, name)
    (none, :refused(:not_saved)) => wal.write failed _
    (none, :refused(:no_memory)) =>
      change is :open(_, _) | :pop(_, _) and config.has_memory_for_growth returned false
    else => false
  }
}

// A new backend gets the next token, the furthest index, and just what a recovery would list.
spec fn hands_over(given: Handover, state: State, name: Name) -> Bool {
  state.queues.get(name) is some(found)
    and given.token == state.token_count + 1
    and given.chains == found.chains
    and given.furthest == found.furthest
}

pub spec fn answers_recovery(reply: Reply, state: State, name: Name) -> Bool {
  match state.queues.get(name) {
    some(found) => reply is :chains(chains) and chains == found.chains
    none => reply is :refused(:no_queue)
  }
}

// Each queue has one row, with its size and its count of chains in flight, in order of name.
pub spec fn answers_list(reply: Reply, state: State) -> Bool {
  reply is :queues(rows)
    and rows.size == state.queues.size
    and every name, _ in state.queues {
      any row in rows { row.name == name }
    }
    and every row in rows {
      state.queues.get(row.name) is some(found)
        and row.size == found.size
        and row.in_flight == found.chains.size
    }
    and every i in 1..rows.size { rows[i - 1].name <= rows[i].name }
}

// **What it changes**

// `OK` means that the change was made, and any other reply means that nothing changed.
pub spec fn does_as_it_replies(
  before: State,
  after: State,
  request: Request,
  reply: Reply,
) -> Bool {
  match request {
    :change(change, _) if reply is :done | :taken(_) => after.results_from(before, change)
    else => identical(after, before)
  }
}

// **What must never happen**
//
// These are worded from NOTES.md, without the rules above, so that they would catch a slip there.

// Whatever is asked, only its own completion takes a chain out of flight.
pub spec fn loses_no_chain(before: State, after: State, request: Request) -> Bool {
  every name: Name, chain: Chain {
    if before.has_chain(name, chain) and not after.has_chain(name, chain) {
      request is :change(:used(target, head), _) and target == name and head == chain.head
    }
  }
}

// A queue's token never goes back, even if it's removed and opened again, and a report with an
// earlier one, or with none, never changes anything.
pub spec fn shuts_out_for_good(before: State, after: State, request: Request) -> Bool {
  is_from_an_earlier_backend = request is :change(:pop(target, _) | :used(target, _), token)
    and (token else 0) < (before.latest_token_of(target) else 0)

  if is_from_an_earlier_backend { return identical(after, before) }
  every name: Name {
    (after.latest_token_of(name) else 0) >= (before.latest_token_of(name) else 0)
  }
}

// The count never goes back, and a new token is above all that came before.
pub spec fn gives_no_token_twice(before: State, after: State, reply: Reply) -> Bool {
  after.token_count >= before.token_count
    and if reply is :taken(given) { before.token_count < given.token <= after.token_count }
}

// A removed queue is gone until it's opened. Then it has no chains, and no furthest index.
pub spec fn removes_until_opened(
  before: State,
  after: State,
  request: Request,
  reply: Reply,
) -> Bool {
  is_gone = if request is :change(:removal(removed), _) and reply is :done {
    not after.queues.has(removed)
  }

  is_gone and every name, found in after.queues {
    if not before.queues.has(name) {
      request is :change(:open(target, _), _)
        and target == name
        and found.chains.is_empty()
        and found.furthest is none
    }
  }
}

// A connection whose pop was refused for the disk or memory has one to repeat, and until it does,
// none of its other pops on that queue changes anything.
pub spec fn lets_no_pop_past_a_refused_one(
  before: RealJournal,
  after: RealJournal,
  session: SessionId,
  request: Request,
  reply: Reply,
) -> Bool {
  :change(:pop(name, chain), _) = request else return true
  if tells_of_a_shortage(reply) and after.refused_pops.get(session, name) is none { return false }
  if before.refused_pops.get(session, name) is some(first) and first.chain != chain {
    identical(after.state, before.state)
  }
}
