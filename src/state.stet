// All the queues, and the changes that can be made to them. Nothing here waits or saves.
must only panic explicitly

part state_v1

import ./queue { Chain, Queue, QueueSize, Token, Unwrapped }
import ./refusal { Refusal }

pub const max_queues = 10_000

// A name is printable ASCII with no spaces, so it's always one word of a line.
pub type Name = Text where 1 <= it.size <= 64 and it.bytes.all(byte => byte is '!'..='~')

pub type Change =
  | open(name: Name, size: QueueSize)
  | pop(name: Name, chain: Chain)
  | used(name: Name, head: u16)
  | takeover(name: Name)
  | removal(name: Name)

// What's left of a removed queue that had been taken. It gets its latest token back if it's opened
// again, or else a backend that was shut out could report there without a token.
pub data RemovedQueue { latest_token: Token }

pub type State {
  pub readonly queues: Map<Name, Queue> = Map(),
  pub readonly removed: Map<Name, RemovedQueue> = Map(),

  // How many tokens have been given out. A checkpoint doesn't save this, since the last one is
  // always the latest token of some queue, which may have been removed.
  pub readonly token_count: Int = 0,
}
  claim @queues.size <= max_queues
  claim every name, _ in @removed { not @queues.has(name) }

  // No token is above the count, so the next is always new. The last is never forgotten.
  claim every _, found in @queues { (found.latest_token else 0) <= @token_count }
  claim every _, gone in @removed { gone.latest_token <= @token_count }
  claim @token_count == 0
    or any _, found in @queues { found.latest_token == @token_count }
    or any _, gone in @removed { gone.latest_token == @token_count }

pub spec fn State.has_chain(self, name: Name, chain: Chain) -> Bool {
  @queues.get(name) is some(found) and found.chains.has(chain)
}

// Why a change has to be refused, or none if the rules allow it.
pub spec fn State.refusal_of(self, change: Change) -> Refusal? {
  match change {
    :open(name, size) => match @queues.get(name) {
      some(found) => if found.size == size { none } else { :size_differs }
      none => if @queues.size < 10_000 { none } else { :too_many_queues }
    }
    :pop(name, chain) => match @queues.get(name) {
      some(found) => found.pop_refusal(chain)
      none => :no_queue
    }
    :used(name, head) => match @queues.get(name) {
      some(found) => if found.has_head(head) { none } else { :not_in_flight }
      none => :no_queue
    }
    :takeover(name) => if @queues.has(name) { none } else { :no_queue }
    :removal(name) => match @queues.get(name) {
      some(found) => if found.chains.is_empty() { none } else { :not_empty }
      none => :no_queue
    }
  }
}

// Whether this is a report from a backend that doesn't have the queue.
pub spec fn State.shuts_out(self, change: Change, token: Token?) -> Bool {
  change is :pop(name, _) | :used(name, _)
    and @queues.get(name) is some(found)
    and found.latest_token != token
}

// Whether this is the state that a change leaves, if it's accepted in the state `before`.
pub spec fn State.results_from(self, before: State, change: Change) -> Bool {
  @is_popped_minus_used(before, change)
    and @keeps_order(before, change)
    and @keeps_tokens(before, change)
    and every name: Name {
      @queues.get(name)?.size == before.size_after(change, name)
        and @furthest_of(name) == before.furthest_after(change, name)
    }
}

// **Popped minus used.** Across all queues, a pop adds its chain, a completion removes its head,
// and nothing else comes or goes.
spec fn State.is_popped_minus_used(self, before: State, change: Change) -> Bool {
  every name: Name, chain: Chain {
    was_in_flight = before.has_chain(name, chain)
    @has_chain(name, chain) == match change {
      :open(_, _) | :takeover(_) | :removal(_) => was_in_flight
      :pop(target, popped) => was_in_flight or (name == target and chain == popped)
      :used(target, head) => was_in_flight and not (name == target and chain.head == head)
    }
  }
}

// Every queue that's left stays in available-index order, and only a new chain gets a new place.
spec fn State.keeps_order(self, before: State, change: Change) -> Bool {
  every name: Name, unwrapped: Unwrapped {
    if before.queues.get(name) is some(earlier) and earlier.is_ordered_by(unwrapped) {
      match @queues.get(name) {
        some(later) => later.is_ordered_by(match change {
          :pop(target, chain) if name == target => earlier.after_pop(unwrapped, chain)
          else => unwrapped
        })
        none => change == :removal(name)
      }
    }
  }
}

// A takeover gives its queue the next token. Nothing else uses a token, or changes who has a queue.
spec fn State.keeps_tokens(self, before: State, change: Change) -> Bool {
  @token_count == before.token_count + (if change is :takeover(_) { 1 } else { 0 })
    and every name: Name {
      if change is :takeover(target) and name == target {
        @latest_token_of(name) == @token_count
      } else {
        @latest_token_of(name) == before.latest_token_of(name)
      }
    }
}

// A name's latest token, even while its queue is removed.
pub spec fn State.latest_token_of(self, name: Name) -> Token? {
  if @queues.get(name) is some(found) {
    found.latest_token
  } else {
    @removed.get(name)?.latest_token
  }
}

spec fn State.furthest_of(self, name: Name) -> u16? {
  if @queues.get(name) is some(found) { found.furthest } else { none }
}

// Only an `OPEN` adds a queue, only a `DROP` removes one, and nothing resizes one. It's none if
// there's no queue.
spec fn State.size_after(self, change: Change, name: Name) -> QueueSize? {
  match change {
    :open(target, size) if name == target => size
    :removal(target) if name == target => none
    else => @queues.get(name)?.size
  }
}

spec fn State.furthest_after(self, change: Change, name: Name) -> u16? {
  found = @queues.get(name) else return none
  match change {
    :pop(target, chain)
      if name == target and not found.chains.has(chain) and found.is_advance(chain.index) =>
        chain.index
    :removal(target) if name == target => none
    else => found.furthest
  }
}

pub fn State.new() -> State { State {} }

pub fn State.queue(self, name: Name) -> read Queue fails Refusal {
  @queues.get(name) else fail :no_queue
}

// Fails if a report comes from a backend that doesn't have the queue. It's apart from `check`
// because the WAL holds only the changes that passed, without their tokens.
pub fn State.check_owner(self, change: Change, token: Token?) fails Refusal {
  claim fails == @shuts_out(change, token)
  claim if fails refusal { refusal is :not_owner }

  match change {
    :pop(name, _) | :used(name, _) => {
      if @queues.get(name) is some(found) and found.latest_token != token { fail :not_owner }
    }
    :open(_, _) | :takeover(_) | :removal(_) => {}
  }
}

// A `repeat` has been made already, as when a backend sends a request again after losing the reply.
pub type Novelty = new | repeat

// Fails if the change would be refused.
pub fn State.check(self, change: Change) -> Novelty fails Refusal {
  claim succeeds == (@refusal_of(change) is none)
  claim if fails refusal { @refusal_of(change) == refusal }

  // A report is only taken for a repeat if it's a pop whose chain really is in flight.
  claim if succeeds and result is :repeat {
    match change {
      :open(name, size) => @queues.get(name)?.size == size
      :pop(name, chain) => @has_chain(name, chain)
      :used(_, _) | :takeover(_) | :removal(_) => false
    }
  }

  match change {
    :open(name, size) => @check_open(name, size)
    :pop(name, chain) => if @queue(name).place(chain) is :repeat { :repeat } else { :new }
    :used(name, head) => {
      if not @queue(name).is_in_flight(head) { fail :not_in_flight }
      :new
    }
    :takeover(name) => {
      _ = @check_takeover(name)
      :new
    }
    :removal(name) => {
      @check_removal(name)
      :new
    }
  }
}

fn State.check_open(self, name: Name, size: QueueSize) -> Novelty fails Refusal {
  if @queues.get(name) is some(existing) {
    if existing.size != size { fail :size_differs }
    return :repeat
  }

  if @queues.size >= max_queues { fail :too_many_queues }
  :new
}

// Returns the token that the takeover would get.
fn State.check_takeover(self, name: Name) -> Token fails Refusal {
  if not @queues.has(name) { fail :no_queue }
  Token.of(@token_count + 1) else panic("10^18 takeovers would take thousands of years")
}

fn State.check_removal(self, name: Name) fails Refusal {
  if not @queue(name).chains.is_empty() { fail :not_empty }
}

// Makes the change, or fails and changes nothing.
pub fn State.apply(edit self, change: Change) fails Refusal {
  claim if succeeds { @results_from(old self, change) }
  claim if fails { identical(self, old self) }

  // `check` has the same claim, so no record is saved that can't then be applied.
  claim succeeds == ((old self).refusal_of(change) is none)

  match change {
    :open(name, size) => if @check_open(name, size) is :new {
      latest_token = @removed.swap_remove(name)?.latest_token
      @queues[name] = Queue.new(size, latest_token)
    }
    :pop(name, chain) => {
      edit found = @queues.get(name) else fail :no_queue
      found.pop(chain)
    }
    :used(name, head) => {
      edit found = @queues.get(name) else fail :no_queue
      found.complete(head)
    }
    :takeover(name) => {
      token = @check_takeover(name)
      @queues[name].take_over(token)
      @token_count = token
    }
    :removal(name) => {
      @check_removal(name)
      if @queues[name].latest_token is some(latest_token) {
        @removed[name] = RemovedQueue { latest_token }
      }

      @queues.swap_remove(name)
    }
  }
}

// Adds a queue from a checkpoint. Returns false if its name is taken, or there's no room.
pub fn State.restore(edit self, name: Name, take restored: Queue) -> Bool {
  if @knows(name) or @queues.size >= max_queues { return false }
  if restored.latest_token is some(token) { @token_count = max(@token_count, token) }
  @queues[name] = restored
  true
}

// Adds a removed queue from a checkpoint. Returns false if its name is taken.
pub fn State.restore_removed(edit self, name: Name, gone: RemovedQueue) -> Bool {
  if @knows(name) { return false }
  @token_count = max(@token_count, gone.latest_token)
  @removed[name] = gone
  true
}

pub fn State.knows(self, name: Name) -> Bool { @queues.has(name) or @removed.has(name) }
