// One queue, and the rules for the chains that it has in flight.
must only panic explicitly

import ./refusal { Refusal }

// Beyond half the range of an index, two indexes could each be taken for the earlier one.
pub const max_size = 32_768

pub type QueueSize = Int where 1 <= it <= max_size

// A descriptor chain, known by its head, and the available index at which it was popped.
pub data Chain { head: u16, index: u16 }

pub type Queue {
  pub readonly size: QueueSize,

  // The chains in flight, in available-index order.
  pub readonly chains: List<Chain> = [],

  // The furthest index popped since the queue was last empty, even if that chain has completed.
  // The newest chain in flight wouldn't do: in a queue of 32,768, a pop that's one too far ahead of
  // a stalled chain would then look like a late report from before it.
  pub readonly furthest: u16 = 0,

  // The index of each head in `chains`, so that finding a head takes no scan.
  indexes: Map<u16, u16> = Map(),

  // The most chains that were in flight since spare memory was last freed.
  peak: Size = 0,
}
  // **Order and distance.** Each chain is ahead of every earlier one, by no more than the size.
  claim every i in 0..@chains.size {
    every j in i + 1..@chains.size { 0 < gap(@chains[i].index, @chains[j].index) <= @size }
  }

  // No head is listed twice, so a recovering backend never resubmits a chain twice.
  claim every i in 0..@chains.size {
    every j in i + 1..@chains.size { @chains[i].head != @chains[j].head }
  }

  claim every chain in @chains { chain.head < @size }

  // `furthest` and `indexes` agree with the chains.
  claim every chain in @chains { gap(chain.index, @furthest) <= @size }
  claim every i in 0..@chains.size {
    every j in i + 1..@chains.size {
      gap(@chains[i].index, @furthest) > gap(@chains[j].index, @furthest)
    }
  }
  claim every chain in @chains { @indexes.get(chain.head) == chain.index }
  claim every head, index in @indexes { @chains.has(Chain { head, index }) }

// The spec's distance, for claims. It's kept apart from `distance`, so that one slip can't change
// both.
spec fn gap(from: Int, to: Int) -> Int {
  if to >= from { to - from } else { to - from + 65_536 }
}

// Whether a pop may report this index, as README.md and NOTES.md put it. It may move `furthest` on,
// skipping or not, if every chain in flight stays within the size. Or it may be late by up to the
// size.
spec fn Queue.is_in_range(self, index: u16) -> Bool {
  @is_advance(index) or gap(index, @furthest) <= @size
}

pub spec fn Queue.is_advance(self, index: u16) -> Bool {
  every chain in @chains {
    gap(chain.index, @furthest) < gap(chain.index, index) <= @size
  }
}

pub spec fn Queue.has_head(self, head: u16) -> Bool {
  any chain in @chains { chain.head == head }
}

// Why a pop has to be refused, or none if it has to be accepted. Claims judge `place` by this, so
// the two share no code.
pub spec fn Queue.pop_refusal(self, chain: Chain) -> Refusal? {
  if @chains.has(chain) { return none }
  if chain.head >= @size { return :bad_head }
  if @has_head(chain.head) { return :head_in_flight }
  if not @is_in_range(chain.index) { return :too_far }
  if any other in @chains { other.index == chain.index } { return :index_in_flight }
  none
}

pub fn Queue.new(size: QueueSize) -> Queue {
  claim result.size == size and result.chains.is_empty()

  Queue { size }
}

// How far `to` is ahead of `from`, modulo 65,536.
fn distance(from: u16, to: u16) -> Int { to -% from }

// Where a pop belongs. It's a `repeat` if that same chain is in flight already, as when a backend
// sends a report again after losing the reply.
pub type Placement = repeat | ahead | behind(position: Size)

// Decides what a pop would do, without doing it.
pub fn Queue.place(self, chain: Chain) -> Placement fails Refusal {
  claim succeeds == (@pop_refusal(chain) is none)
  claim if fails refusal { @pop_refusal(chain) == refusal }

  if chain.head >= @size { fail :bad_head }
  if @indexes.get(chain.head) is some(index) {
    if index != chain.index { fail :head_in_flight }
    return :repeat
  }

  oldest = @chains.first() else return :ahead
  span = distance(oldest.index, @furthest)
  if span < distance(oldest.index, chain.index) <= @size { return :ahead }

  // Reports can arrive out of order, as when a backend has several connections.
  if distance(chain.index, @furthest) > @size { fail :too_far }
  position = @count_before(chain.index)
  if @chains.get(position)?.index == chain.index { fail :index_in_flight }
  :behind(position)
}

// The number of chains in flight that come before an index which isn't ahead of `furthest`.
fn Queue.count_before(self, index: u16) -> Size {
  @chains.partition_point(chain => distance(chain.index, @furthest) > distance(index, @furthest))
}

pub fn Queue.pop(edit self, chain: Chain) fails Refusal {
  // A pop adds its chain to those in flight, and does nothing else to them.
  claim if succeeds {
    every other: Chain {
      @chains.has(other) == ((old @chains).has(other) or other == chain)
    }
  }

  claim if fails { identical(self, old self) }
  claim @size == old @size

  // The backend's next pop is never refused, however long any of its chains takes.
  spec is_free = chain.head < old @size and every other in old @chains { other.head != chain.head }
  spec is_next = chain.index == old @furthest +% 1

  claim if is_free and is_next { succeeds }

  // Any other pop, skipped or late, is accepted or refused just as the rule says.
  claim succeeds == ((old self).pop_refusal(chain) is none)
  claim if fails refusal { (old self).pop_refusal(chain) == refusal }

  // A late pop or a repeat leaves `furthest` where it was.
  claim if succeeds {
    @furthest == if (old self).is_advance(chain.index) { chain.index } else { old @furthest }
  }

  match @place(chain) {
    :repeat => return
    :ahead => {
      @chains.push(chain)
      @furthest = chain.index
    }
    :behind(position) => @chains.insert(position, chain)
  }

  @indexes[chain.head] = chain.index
  @peak = max(@peak, @chains.size)
}

pub fn Queue.is_in_flight(self, head: u16) -> Bool { @indexes.has(head) }

pub fn Queue.complete(edit self, head: u16) fails Refusal {
  // A completion succeeds exactly when its head is in flight, and removes just that chain.
  claim succeeds == any chain in old @chains { chain.head == head }
  claim if succeeds {
    every other: Chain {
      @chains.has(other) == ((old @chains).has(other) and other.head != head)
    }
  }

  claim if fails { identical(self, old self) }
  claim if fails refusal { refusal is :not_in_flight }
  claim @size == old @size and @furthest == old @furthest

  index = @indexes.get(head) else fail :not_in_flight
  @chains.remove(@count_before(index))
  @indexes.swap_remove(head)

  // Other queues may need the memory. Waiting for a quarter keeps the copying cheap on average.
  if @chains.size <= @peak / 4 {
    @chains.shrink_to_fit()
    @indexes.shrink_to_fit()
    @peak = @chains.size
  }
}

// All that a checkpoint keeps of a queue.
pub data Snapshot { size: QueueSize, chains: List<Chain>, furthest: u16 }

spec fn Snapshot.is_valid(self) -> Bool {
  every i in 0..@chains.size {
    @chains[i].head < @size
      and gap(@chains[i].index, @furthest) <= @size
      and every j in i + 1..@chains.size {
        @chains[i].head != @chains[j].head
          and gap(@chains[i].index, @furthest) > gap(@chains[j].index, @furthest)
      }
  }
}

// Any queue can be restored from its snapshot, so a checkpoint never stops the server from
// starting.
pub proof fn restores_exactly(queue: Queue) {
  claim Queue.restore(queue.snapshot()) is some(restored)
    and restored.size == queue.size
    and restored.chains == queue.chains
    and restored.furthest == queue.furthest
}

pub fn Queue.snapshot(self) -> Snapshot {
  Snapshot { size: @size, chains: @chains, furthest: @furthest }
}

// Returns none if no queue could have had this snapshot.
pub fn Queue.restore(snapshot: Snapshot) -> Queue? {
  claim if result is some(restored) { restored.snapshot() == snapshot }
  claim if snapshot.is_valid() { result is not none }

  var queue = Queue.new(snapshot.size)
  for at, chain in snapshot.chains {
    invariant if snapshot.is_valid() {
      queue.chains == snapshot.chains[..at]
        and (at == 0 or queue.furthest == snapshot.chains[at - 1].index)
    }

    queue.pop(chain) catch _ { return none }
  }

  if queue.chains != snapshot.chains { return none }
  if queue.chains.first() is some(oldest) {
    span = distance(oldest.index, snapshot.furthest)
    if not (distance(oldest.index, queue.furthest) <= span <= queue.size) { return none }
  }

  queue.furthest = snapshot.furthest
  queue
}
