// Carries out requests against the state.
import ./protocol { Reply, Request, Summary }
import ./state { Change, Name, State }

pub port Journal {
  execute(request: Request) -> Reply
}

pub shared type Queues { pub state: State = State.new() }

pub Queues is Journal {
  fn execute(edit self, request: Request) -> Reply { respond(edit @state, request) }
}

fn respond(edit state: State, request: Request) -> Reply {
  match request {
    :change(change) => commit(edit state, change)
    :recover(name) => recover(state, name)
    :list => list(state)
  } catch refusal {
    :refused(refusal)
  }
}

fn commit(edit state: State, change: Change) -> Reply {
  state.apply(change)
  :done
}

fn recover(state: State, name: Name) -> Reply { :chains(state.queue(name).chains) }

fn list(state: State) -> Reply {
  rows = state.queues.map((name, queue) => {
    Summary { name, size: queue.size, in_flight: queue.chains.size }
  })

  :queues(rows.sorted_by(row => row.name[..]))
}
