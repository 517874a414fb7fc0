// Carries out requests against the state.
import ./protocol { Reply, Request }
import ./state { State }

pub port Journal {
  execute(request: Request) -> Reply
}

pub shared type Queues { pub state: State = State.new() }

pub Queues is Journal {
  fn execute(edit self, request: Request) -> Reply {
    match request {
      :change(change) => {
        @state.apply(change) catch refusal { return :refused(refusal) }
        :done
      }
    }
  }
}
