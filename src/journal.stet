// Carries out requests against the state, and writes each change to the WAL for a restart to
// replay.
import server/config
import server/wal
import ./operator_log { log_failed_write, log_outcome }
import ./protocol { Handover, Reply, Request, SessionId, Summary }
import ./queue { Chain, Token }
import ./records
import ./refusal { Refusal }
import ./refused_pops { RefusedPops, Shortage }
import ./state { Change, Name, State }

pub port Journal {
  // The reply may depend on records that aren't on disk yet, so hold it until `sync` returns true.
  execute(session: SessionId, request: Request) -> Reply
  end_session(session: SessionId)
  dump(checkpoint: wal.Checkpoint)
}

pub shared type RealJournal { pub state: State, pub refused_pops: RefusedPops = RefusedPops.new() }

pub RealJournal is Journal {
  fn execute(edit self, session: SessionId, request: Request) -> Reply {
    // `OK` means that the change was made, and any other reply means that nothing changed.
    claim match request {
      :change(change, _) if result is :done | :taken(_) =>
        @state.results_from(old @state, change, :from_furthest)
      else => identical(@state, old @state)
    }

    // Whatever changed is in the WAL.
    claim identical(@state, old @state) or wal.write returned _

    claim if request is :change(change, token) {
      answers_change(result, old @state, change, token, old @refused_pops, session)
    }

    // **Shut out for good.** A queue's token never goes back, even if it's removed and opened
    // again, and a report with an earlier one, or with none, never changes anything.
    claim every name: Name {
      (@state.owner_of(name) else 0) >= ((old @state).owner_of(name) else 0)
    }

    claim if request is :change(:pop(name, _) | :used(name, _), token) {
      if (token else 0) < ((old @state).owner_of(name) else 0) { identical(@state, old @state) }
    }

    // **No token twice.** The count never goes back, and a new token is above all that came before.
    claim @state.token_count >= old @state.token_count
    claim if result is :taken(given) { old @state.token_count < given.token <= @state.token_count }

    // **No chain is lost.** Whatever is asked, only its own completion takes a chain out of flight.
    claim every name: Name, chain: Chain {
      if (old @state).has_chain(name, chain) and not @state.has_chain(name, chain) {
        request is :change(:used(target, head), _) and target == name and head == chain.head
      }
    }

    // **Gone until it's opened.** Then it has no chains, and no furthest index.
    claim if request is :change(:removal(name), _) and result is :done {
      not @state.queues.has(name)
    }

    claim every name, found in @state.queues {
      if not (old @state).queues.has(name) {
        request is :change(:open(target, _), _)
          and target == name
          and found.chains.is_empty()
          and not found.was_popped
      }
    }

    // **No pop gets past a refused one.** A connection whose pop was refused for the disk or memory
    // has one to repeat, and until it does, none of its other pops on that queue changes anything.
    claim if request is :change(:pop(name, _), _) and result is :refused(:not_saved | :no_memory) {
      @refused_pops.get(session, name) is not none
    }

    claim if request is :change(:pop(name, chain), _) {
      if (old @refused_pops).get(session, name) is some(first) and first.chain != chain {
        identical(@state, old @state)
      }
    }

    claim @refused_pops.results_from(old @refused_pops, session, request, result)

    claim if request is :recover(name) { answers_recovery(result, old @state, name) }
    claim if request is :list { result is :queues(rows) and lists_queues(rows, old @state) }

    reply = respond(edit @state, request, @refused_pops.blocks(session, request))
    @refused_pops.update(session, request, reply)
    log_outcome(request, reply)
    reply
  }

  fn end_session(edit self, session: SessionId) {
    claim identical(@state, old @state)
    claim every other: SessionId, name: Name {
      @refused_pops.get(other, name)
        == if other == session { none } else { (old @refused_pops).get(other, name) }
    }

    @refused_pops.forget(session)
  }

  // This has to be one call. A change that came partway through would be replayed twice.
  fn dump(self, checkpoint: wal.Checkpoint) {
    claim wal.Checkpoint.put.calls.size == @state.queues.size + @state.kept_tokens.size
    claim every name, queue in @state.queues {
      any wal.Checkpoint.put(_, record) returned _ { records.holds_queue(record, name, queue) }
    }

    claim every name, token in @state.kept_tokens {
      any wal.Checkpoint.put(_, record) returned _ { records.holds_token(record, name, token) }
    }

    records.dump(@state, record => checkpoint.put(record))
  }
}

// A change that breaks a rule is told which, and `not_owner` comes first. Next, a new pop gets the
// reply of an earlier one that its connection has yet to repeat. Any other change is accepted,
// unless the WAL refused its record, or it needed memory and that was short.
spec fn answers_change(
  reply: Reply,
  state: State,
  change: Change,
  token: Token?,
  refused: RefusedPops,
  session: SessionId,
) -> Bool {
  match (state.refusal_of(change, :from_furthest), reply) {
    _ if state.shuts_out(change, token) => reply is :refused(:not_owner)
    (some(reason), :refused(given)) => given == reason
    (none, _)
      if change is :pop(name, chain)
        and not state.has_chain(name, chain)
        and refused.get(session, name) is some(first)
        and first.chain != chain => reply is :refused(given) and given == first.reason
    (none, :done) => change is not :takeover(_)
    (none, :taken(given)) => change is :takeover(name) and hands_over(given, state, name)
    (none, :refused(:not_saved)) => wal.write failed _
    (none, :refused(:no_memory)) =>
      change is :open(_, _) | :pop(_, _) and config.has_memory_for_growth returned false
    else => false
  }
}

// A new backend gets the next token, the furthest index, and just what a recovery would list.
spec fn hands_over(given: Handover, state: State, name: Name) -> Bool {
  state.queues.get(name) is some(found)
    and given.token == state.token_count + 1
    and given.chains == found.chains
    and if found.was_popped { given.furthest == found.furthest } else { given.furthest is none }
}

spec fn answers_recovery(reply: Reply, state: State, name: Name) -> Bool {
  match state.queues.get(name) {
    some(found) => reply is :chains(chains) and chains == found.chains
    none => reply is :refused(:no_queue)
  }
}

// Each queue has one row, with its size and its count of chains in flight, in order of name.
spec fn lists_queues(rows: [Summary], state: State) -> Bool {
  rows.size == state.queues.size
    and every name, _ in state.queues {
      any row in rows { row.name == name }
    }
    and every row in rows {
      state.queues.get(row.name) is some(found)
        and row.size == found.size
        and row.in_flight == found.chains.size
    }
    and every i in 1..rows.size { rows[i - 1].name <= rows[i].name }
}

fn respond(edit state: State, request: Request, blocked: Shortage?) -> Reply {
  match request {
    :change(change, token) => commit(edit state, change, token, blocked)
    :recover(name) => :chains(state.queue(name).chains)
    :list => list(state)
  } catch refusal {
    :refused(refusal)
  }
}

// `blocked` is the reply for a new pop, if its connection has an earlier one to repeat first.
fn commit(edit state: State, change: Change, token: Token?, blocked: Shortage?) -> Reply {
  // Memory never gets ahead of the WAL, and a refused change reaches neither.
  claim before State.apply(_, _, _) { wal.write returned _ }
  claim if fails { identical(state, old state) and wal.write never returned _ }

  // The WAL gets the very change that's applied, once, and no record that isn't then applied.
  claim before wal.write(record) {
    records.holds_change(record, change, :from_furthest) and wal.write never called
  }

  claim before State.apply(_, applied, rule) {
    applied == change and rule is :from_furthest and State.apply never called
  }

  claim after wal.write(_) returned _ { State.apply returned _ }

  state.check_owner(change, token)
  is_new = state.check(change)
  if not is_new { return :done }
  if blocked is some(reason) { fail reason }
  if change is :open(_, _) | :pop(_, _) and not config.has_memory_for_growth() {
    fail Refusal.no_memory
  }

  // The WAL can't take a record back, so the change is checked first and applied afterward.
  _ = wal.write(records.encode(:change_v2(change))) catch e {
    log_failed_write(e)
    fail Refusal.not_saved
  }

  state.apply(change) catch _ { panic("the change passed its check") }
  if change is :takeover(name) { :taken(handover(state, name)) } else { :done }
}

fn handover(state: State, name: Name) -> Handover {
  queue = state.queues[name]
  token = queue.owner else panic("the queue has just been taken")
  Handover { token, furthest: queue.furthest_popped(), chains: queue.chains }
}

fn list(state: State) -> Reply {
  rows = state.queues.map((name, queue) => {
    Summary { name, size: queue.size, in_flight: queue.chains.size }
  })

  :queues(rows.sorted_by(row => row.name[..]))
}
