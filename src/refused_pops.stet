// The pops that the disk or memory refused, until they're sent again. Meanwhile their connections
// add no chain to those queues, or the furthest index would pass a chain that a replacement was
// never told of. None of this is saved, since no connection outlasts the server.
must only panic explicitly

import ./protocol { Reply, Request, SessionId }
import ./queue { Chain }
import ./refusal { Refusal }
import ./state { Name }

// The reasons that aren't the request's fault: the disk refused its record, or memory was short.
pub type Shortage = Refusal where it is :not_saved | :no_memory

// The same, for claims. It's kept apart from `Shortage`, so that one slip can't change both.
pub spec fn tells_of_a_shortage(reply: Reply) -> Bool { reply is :refused(:not_saved | :no_memory) }

pub data RefusedPop { chain: Chain, reason: Shortage }

// A connection has at most one for each queue, which is the first that was refused.
pub type RefusedPops { by_queue: Map<Name, Map<SessionId, RefusedPop>> = Map() }

// Whether these are the refused pops that a request and its reply leave, if there were `before`.
pub spec fn RefusedPops.results_from(
  self,
  before: RefusedPops,
  sender: SessionId,
  request: Request,
  reply: Reply,
) -> Bool {
  every session: SessionId, name: Name {
    (earlier, later) = (before.get(session, name), @get(session, name))
    match request {
      :change(:pop(target, chain), _) if target == name and session == sender => {
        if earlier is some(first) and first.chain != chain {
          later == earlier
        } else if tells_of_a_shortage(reply) {
          later is some(pop) and pop.chain == chain and reply == :refused(pop.reason)
        } else {
          later is none
        }
      }
      :change(:takeover(target) | :removal(target), _) if target == name => {
        if reply is :refused(_) { later == earlier } else { later is none }
      }
      else => later == earlier
    }
  }
}

pub fn RefusedPops.new() -> RefusedPops { RefusedPops {} }

pub fn RefusedPops.get(self, session: SessionId, name: Name) -> RefusedPop? {
  (try @by_queue.get(name)).get(session)
}

// If this is a pop that has to wait for an earlier one, returns why that one was refused.
pub fn RefusedPops.reason_to_wait(self, session: SessionId, request: Request) -> Shortage? {
  :change(:pop(name, chain), _) = request else return none
  first = try @get(session, name)
  if first.chain == chain { none } else { first.reason }
}

// Takes note of a request that has been answered.
pub fn RefusedPops.update(edit self, session: SessionId, request: Request, reply: Reply) {
  // Whatever a waiting pop was told, it mustn't take the first one's place, or end the wait for it.
  if @reason_to_wait(session, request) is not none { return }

  match (request, reply) {
    (:change(:pop(name, chain), _), :refused(refusal)) if Shortage.of(refusal) is some(reason) => {
      edit waiting = @by_queue.get_or_insert(name, Map())
      waiting[session] = RefusedPop { chain, reason }
    }
    (:change(:pop(name, _), _), _) => {
      edit waiting = @by_queue.get(name) else return
      waiting.swap_remove(session)
      if waiting.is_empty() { @by_queue.swap_remove(name) }
    }
    (:change(:takeover(name) | :removal(name), _), :taken(_) | :done) => @by_queue.swap_remove(name)
    else => {}
  }
}

pub fn RefusedPops.forget(edit self, session: SessionId) {
  for _, edit waiting in @by_queue { waiting.swap_remove(session) }
  @by_queue.retain((_, waiting) => not waiting.is_empty())
}
