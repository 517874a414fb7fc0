// Carries out requests against the state, and writes each change to the WAL for a restart to
// replay.
import server/config
import server/wal
import ./operator_log { log_failed_write, log_outcome }
import ./promises
import ./protocol { Handover, Reply, Request, SessionId, Summary }
import ./queue { Token }
import ./records
import ./refusal { Refusal }
import ./refused_pops { RefusedPops, Shortage }
import ./state { Change, Name, State }

pub port Journal {
  // The reply may depend on records that aren't on disk yet, so it has to wait for `storage.sync`.
  execute(session: SessionId, request: Request) -> Reply
  end_session(session: SessionId)
  dump(checkpoint: wal.Checkpoint)
}

pub shared type RealJournal { pub state: State, pub refused_pops: RefusedPops = RefusedPops.new() }

pub RealJournal is Journal {
  fn execute(edit self, session: SessionId, request: Request) -> Reply {
    // The reply that each request gets.
    claim if request is :recover(name) { promises.answers_recovery(result, old @state, name) }
    claim if request is :list { promises.answers_list(result, old @state) }
    claim if request is :change(change, token) {
      promises.answers_change(result, old @state, change, token, old @refused_pops, session)
    }

    // What it changes. Any change to the state is in the WAL.
    claim promises.does_as_it_replies(old @state, @state, request, result)
    claim @refused_pops.results_from(old @refused_pops, session, request, result)
    claim identical(@state, old @state) or wal.write returned _

    // What must never happen.
    claim promises.loses_no_chain(old @state, @state, request)
    claim promises.shuts_out_for_good(old @state, @state, request)
    claim promises.gives_no_token_twice(old @state, @state, result)
    claim promises.removes_until_opened(old @state, @state, request, result)
    claim promises.lets_no_pop_past_a_refused_one(old self, self, session, request, result)

    reply = respond(edit @state, request, @refused_pops.reason_to_wait(session, request))
    @refused_pops.update(session, request, reply)
    log_outcome(request, reply)
    reply
  }

  fn end_session(edit self, session: SessionId) {
    claim identical(@state, old @state)
    claim every other: SessionId, name: Name {
      @refused_pops.get(other, name)
        == if other == session { none } else { (old @refused_pops).get(other, name) }
    }

    @refused_pops.forget(session)
  }

  // This has to be one call. A change that came partway through would be replayed twice.
  fn dump(self, checkpoint: wal.Checkpoint) {
    claim wal.Checkpoint.put.calls.size == @state.queues.size + @state.removed.size
    claim every name, queue in @state.queues {
      any wal.Checkpoint.put(_, record) returned _ { records.holds_queue(record, name, queue) }
    }

    claim every name, gone in @state.removed {
      any wal.Checkpoint.put(_, record) returned _ { records.holds_removed(record, name, gone) }
    }

    records.dump(@state, record => checkpoint.put(record))
  }
}

fn respond(edit state: State, request: Request, reason_to_wait: Shortage?) -> Reply {
  match request {
    :change(change, token) => commit(edit state, change, token, reason_to_wait)
    :recover(name) => :chains(state.queue(name).chains)
    :list => list(state)
  } catch refusal {
    :refused(refusal)
  }
}

// A new pop gets `reason_to_wait`, if its connection has an earlier one to repeat first.
fn commit(edit state: State, change: Change, token: Token?, reason_to_wait: Shortage?) -> Reply {
  // Memory never gets ahead of the WAL, and a refused change reaches neither.
  claim before State.apply(_, _) { wal.write returned _ }
  claim if fails { identical(state, old state) and wal.write never returned _ }

  // The WAL gets the very change that's applied, once, and no record that isn't then applied.
  claim before wal.write(record) {
    records.holds_change(record, change) and wal.write never called
  }

  claim before State.apply(_, applied) { applied == change and State.apply never called }
  claim after wal.write(_) returned _ { State.apply returned _ }

  state.check_owner(change, token)
  if state.check(change) is :repeat { return :done }
  if reason_to_wait is some(reason) { fail reason }
  if change is :open(_, _) | :pop(_, _) and not config.has_memory_for_growth() {
    fail Refusal.no_memory
  }

  // The WAL can't take a record back, so the change is checked first and applied afterward.
  _ = wal.write(records.encode(:state_change(change))) catch e {
    log_failed_write(e)
    fail Refusal.not_saved
  }

  state.apply(change) catch _ { panic("the change passed its check") }
  if change is :takeover(name) { :taken(handover(state, name)) } else { :done }
}

fn handover(state: State, name: Name) -> Handover {
  queue = state.queues[name]
  token = queue.latest_token else panic("the queue has just been taken")
  Handover { token, furthest: queue.furthest, chains: queue.chains }
}

fn list(state: State) -> Reply {
  rows = state.queues.map((name, queue) => {
    Summary { name, size: queue.size, in_flight: queue.chains.size }
  })

  :queues(rows.sorted_by(row => row.name[..]))
}
