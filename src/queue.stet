// One queue, and the rules for the chains that it has in flight.
must only panic explicitly

part order, queue_v1

import bytes { Bytes }
import ./refusal { Refusal }

// Beyond half the range of an index, two indexes could each be taken for the earlier one.
pub const max_size = 32_768

pub type QueueSize = Int where 1 <= it <= max_size

// A takeover gives its backend a token, which that backend's reports then carry.
pub type Token = Int where 1 <= it <= 1_000_000_000_000_000_000

// A descriptor chain, known by its head, and the available index at which it was popped.
pub data Chain { head: u16, index: u16 }

pub type Queue {
  pub readonly size: QueueSize,

  // The token of the latest takeover, or none if the queue has never been taken.
  pub readonly latest_token: Token? = none,

  // The chains in flight, in available-index order.
  pub readonly chains: List<Chain> = [],

  // The furthest index popped since the queue was last empty, even if that chain has completed. A
  // drained queue keeps it, so it's only none until the first pop.
  pub readonly furthest: u16? = none,

  // How many of the first chains are more than the size behind `furthest`, by any number of laps.
  // No pop can come before one of those or share its place, so their indexes are never compared,
  // and laps needn't be counted.
  pub readonly stragglers: Size = 0,

  // The index of each head in `chains`, so that only finding a straggler takes a scan.
  indexes: Map<u16, u16> = Map(),

  // The most chains that were in flight since spare memory was last freed.
  peak: Size = 0,
} where stragglers <= chains.size
  // The other chains are within the size of `furthest`, and each is nearer to it than the last.
  claim if @furthest is some(furthest) {
    every i in @stragglers..@chains.size {
      gap(@chains[i].index, furthest) <= @size and every j in i + 1..@chains.size {
        gap(@chains[i].index, furthest) > gap(@chains[j].index, furthest)
      }
    }
  }

  // No head is listed twice, so a recovering backend never resubmits a chain twice.
  claim every i in 0..@chains.size {
    every j in i + 1..@chains.size { @chains[i].head != @chains[j].head }
  }

  claim every chain in @chains { chain.head < @size }
  claim @furthest is not none or @chains.is_empty()

  // `indexes` agrees with the chains.
  claim every chain in @chains { @indexes.get(chain.head) == chain.index }
  claim every head, index in @indexes { @chains.has(Chain { head, index }) }

pub proof fn never_exceeds_its_size(queue: Queue) {
  claim queue.chains.size <= queue.size

  pigeonhole_in_range(queue.chains, chain => chain.head, 0, queue.size)
}

// The spec's distance, for claims. It's kept apart from `distance`, so that one slip can't change
// both.
spec fn gap(from: Int, to: Int) -> Int {
  if to >= from { to - from } else { to - from + 65_536 }
}

// How far an index is ahead of `furthest`, and how far behind. Before the first pop, any index is
// allowed, and the claims about order count from 0.
spec fn Queue.lead(self, index: u16) -> Int { gap(@furthest else 0, index) }
spec fn Queue.lag(self, index: u16) -> Int { gap(index, @furthest else 0) }

// Whether a new pop at this index moves `furthest` on. Any other can only be a late pop.
pub spec fn Queue.is_advance(self, index: u16) -> Bool {
  @chains.is_empty() or 1 <= @lead(index) <= @size
}

pub spec fn Queue.has_head(self, head: u16) -> Bool {
  any chain in @chains { chain.head == head }
}

// Why a pop has to be refused, or none if it has to be accepted. Claims judge `place` by this, so
// the two share no code.
pub spec fn Queue.pop_refusal(self, chain: Chain) -> Refusal? {
  if @chains.has(chain) { return none }
  if chain.head >= @size { return :bad_head }
  if @has_head(chain.head) { return :head_in_flight }
  if @is_advance(chain.index) { none } else { @late_refusal(chain.index) }
}

// A pop may be late by up to the size, if no chain has its index on the same lap.
spec fn Queue.late_refusal(self, index: u16) -> Refusal? {
  if @lag(index) > @size { return :too_far }
  if any i in @stragglers..@chains.size { @chains[i].index == index } { return :index_in_flight }
  none
}

pub fn Queue.new(size: QueueSize, latest_token: Token? = none) -> Queue {
  claim result.size == size and result.chains.is_empty() and result.furthest is none
  claim result.latest_token == latest_token
  claim result.is_ordered_by(Unwrapped { furthest: 0, by_head: List.filled(size, 0) })

  Queue { size, latest_token }
}

pub fn Queue.take_over(edit self, token: Token) { @latest_token = token }

// How far `to` is ahead of `from`, modulo 65,536.
fn distance(from: u16, to: u16) -> Int { to -% from }

// Where a pop belongs. It's a `repeat` if that same chain is in flight already, as when a backend
// sends a report again after losing the reply.
pub type Placement = repeat | ahead | behind(position: Size)

// Decides what a pop would do, without doing it.
pub fn Queue.place(self, chain: Chain) -> Placement fails Refusal {
  claim succeeds == (@pop_refusal(chain) is none)
  claim if fails refusal { @pop_refusal(chain) == refusal }

  if chain.head >= @size { fail :bad_head }
  if @indexes.get(chain.head) is some(index) {
    if index != chain.index { fail :head_in_flight }
    return :repeat
  }

  furthest = @furthest else return :ahead
  if @chains.is_empty() or 0 < distance(furthest, chain.index) <= @size { return :ahead }
  :behind(@late_position(furthest, chain.index))
}

// Reports can arrive out of order, as when a backend has several connections.
fn Queue.late_position(self, furthest: u16, index: u16) -> Size fails Refusal {
  lag = distance(index, furthest)
  if lag > @size { fail :too_far }
  position = @count_further_behind(furthest, lag)
  if @chains.get(position)?.index == index { fail :index_in_flight }
  position
}

// The number of chains that are more than `lag` behind `furthest`, with all the stragglers.
fn Queue.count_further_behind(self, furthest: u16, lag: Int) -> Size {
  others = @chains[@stragglers..]
  @stragglers + others.partition_point(chain => distance(chain.index, furthest) > lag)
}

pub fn Queue.pop(edit self, chain: Chain) fails Refusal {
  // A pop adds its chain to those in flight, and does nothing else to them.
  claim if succeeds {
    every other: Chain {
      @chains.has(other) == ((old @chains).has(other) or other == chain)
    }
  }

  claim if fails { identical(self, old self) }
  claim @size == old @size

  // The backend's next pop is never refused, however long any of its chains takes, and it comes
  // last.
  spec is_free = chain.head < old @size and every other in old @chains { other.head != chain.head }
  spec is_next = (old self).lead(chain.index) == 1

  claim if is_free and is_next { succeeds and @chains == old @chains + [chain] }

  // A repeat changes nothing, however old its chain is.
  claim if (old @chains).has(chain) { succeeds and identical(self, old self) }

  // While chains are in flight, nothing new gets in from further than the size from `furthest`.
  // `pop_refusal` covers this too. It's SPEC.md's own limit, and is kept to catch a slip there.
  claim if @chains.size > old @chains.size > 0 {
    min((old self).lead(chain.index), (old self).lag(chain.index)) <= @size
  }

  // Any other pop, skipped or late, is accepted or refused just as the rule says.
  claim succeeds == ((old self).pop_refusal(chain) is none)
  claim if fails refusal { (old self).pop_refusal(chain) == refusal }

  // A late pop or a repeat leaves `furthest` where it was.
  claim if succeeds {
    @furthest
      == if (old self).is_advance(chain.index) and not (old @chains).has(chain) {
        chain.index
      } else {
        old @furthest
      }
  }

  // The chains stay in available-index order, however many wraps lie between them.
  claim if succeeds {
    every unwrapped: Unwrapped {
      if (old self).is_ordered_by(unwrapped) {
        @is_ordered_by((old self).after_pop(unwrapped, chain))
      }
    }
  } by {
    if not (old @chains).has(chain) {
      if (old self).is_advance(chain.index) {
        advance_keeps_order(old self, self, chain, unwrapped)
      } else {
        late_pop_keeps_order(old self, self, chain, unwrapped)
      }
    }
  }

  match @place(chain) {
    :repeat => return
    :ahead => {
      if @furthest is some(furthest) {
        @stragglers = @count_further_behind(furthest, @size - distance(furthest, chain.index))
      }

      @chains.push(chain)
      @furthest = chain.index
    }
    :behind(position) => @chains.insert(position, chain)
  }

  @indexes[chain.head] = chain.index
  @peak = max(@peak, @chains.size)
}

pub fn Queue.is_in_flight(self, head: u16) -> Bool { @indexes.has(head) }

pub fn Queue.complete(edit self, head: u16) fails Refusal {
  // A completion succeeds exactly when its head is in flight, and removes just that chain.
  claim succeeds == any chain in old @chains { chain.head == head }
  claim if succeeds {
    every other: Chain {
      @chains.has(other) == ((old @chains).has(other) and other.head != head)
    }
  }

  claim if fails { identical(self, old self) }
  claim if fails refusal { refusal is :not_in_flight }
  claim @size == old @size and @furthest == old @furthest

  // The others stay in available-index order.
  claim every unwrapped: Unwrapped {
    if (old self).is_ordered_by(unwrapped) { @is_ordered_by(unwrapped) }
  }

  index = @indexes.get(head) else fail :not_in_flight
  position = @position_of(Chain { head, index })
  if position < @stragglers { @stragglers -= 1 }
  @chains.remove(position)
  @indexes.swap_remove(head)

  // Other queues may need the memory. Waiting for a quarter keeps the copying cheap on average.
  if @chains.size <= @peak / 4 {
    @chains.shrink_to_fit()
    @indexes.shrink_to_fit()
    @peak = @chains.size
  }
}

fn Queue.position_of(self, chain: Chain) -> Size {
  // The completion is in the WAL by now, so a panic here would come back at every start.
  proved require @chains.has(chain)
  claim never panics

  furthest = @furthest else panic("the chain was popped")
  position = @count_further_behind(furthest, distance(chain.index, furthest))
  if @chains.get(position) == chain { return position }
  @chains[..@stragglers].find(chain) else panic("the chain is in flight")
}

// All that a checkpoint keeps of a queue, in the shape that it has on disk. Earlier versions didn't
// write the fields with defaults, and the first had no way to say "no furthest index". So that's
// saved as a `furthest` of 0, with `was_popped` false.
pub data Snapshot {
  size: QueueSize,
  chains: List<Chain>,
  furthest: u16,
  stragglers: Size = 0,
  was_popped: Bool = false,
  latest_token: Token? = none,
}

pub Snapshot is Bytes { latest_token as "owner" }

// Only old data needs more than `was_popped`. In a snapshot from the first two versions, a queue
// that drained at index 0 looks like one never popped.
fn Snapshot.shows_a_pop(self) -> Bool { @was_popped or not @chains.is_empty() or @furthest != 0 }

spec fn Snapshot.is_valid(self) -> Bool {
  @stragglers <= @chains.size
    and every i in 0..@chains.size {
      @chains[i].head < @size
        and every j in i + 1..@chains.size { @chains[i].head != @chains[j].head }
    }
    and every i in @stragglers..@chains.size {
      gap(@chains[i].index, @furthest) <= @size and every j in i + 1..@chains.size {
        gap(@chains[i].index, @furthest) > gap(@chains[j].index, @furthest)
      }
    }
}

// Any queue can be restored from its snapshot, so a checkpoint never stops the server from
// starting.
pub proof fn restores_exactly(queue: Queue) {
  claim Queue.restore(queue.snapshot()) is some(restored)
    and restored.size == queue.size
    and restored.latest_token == queue.latest_token
    and restored.chains == queue.chains
    and restored.furthest == queue.furthest
    and restored.stragglers == queue.stragglers
    and every unwrapped: Unwrapped {
      restored.is_ordered_by(unwrapped) == queue.is_ordered_by(unwrapped)
    }
}

pub fn Queue.snapshot(self) -> Snapshot {
  Snapshot {
    size: @size,
    chains: @chains,
    furthest: @furthest else 0,
    stragglers: @stragglers,
    was_popped: @furthest is not none,
    latest_token: @latest_token,
  }
}

// Returns none if no queue could have had this snapshot.
pub fn Queue.restore(snapshot: Snapshot) -> Queue? {
  claim if result is some(restored) {
    restored.snapshot() == Snapshot { ..snapshot, was_popped: snapshot.shows_a_pop() }
  }

  claim if snapshot.is_valid() { result is not none }

  Snapshot { size, chains, furthest, stragglers, latest_token, .. } = snapshot
  if stragglers > chains.size { return none }
  for at in stragglers..chains.size {
    max_lag = if at == stragglers {
      Int(size)
    } else {
      distance(chains[at - 1].index, furthest) - 1
    }

    if distance(chains[at].index, furthest) > max_lag { return none }
  }

  var indexes = Map<u16, u16>()
  for at, chain in chains {
    invariant every head, index in indexes { chains[..at].has(Chain { head, index }) }

    if chain.head >= size or indexes.has(chain.head) { return none }
    indexes[chain.head] = chain.index
  }

  Queue {
    size,
    latest_token,
    chains,
    furthest: if snapshot.shows_a_pop() { furthest } else { none },
    stragglers,
    indexes,
    peak: chains.size,
  }
}
