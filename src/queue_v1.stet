// **Only for old data.** No request comes here, and only the first version's records do.
//
// That version measured a pop from the oldest chain in flight, and not from the furthest index. So
// it refused some pops that now count as ahead, and in a queue of 32,768 it took some for late
// ones. Every other pop meant what it does today.
part of queue

// Whether this is a new pop that's ahead today, and that the first version could only take as late.
pub spec fn Queue.differs_in_v1(self, chain: Chain) -> Bool {
  not @chains.is_empty()
    and chain.head < @size
    and not @has_head(chain.head)
    and @is_advance(chain.index)
    and @lag(@chains[0].index) + @lead(chain.index) > @size
}

pub spec fn Queue.refusal_in_v1(self, chain: Chain) -> Refusal? {
  if @differs_in_v1(chain) { @late_refusal(chain.index) } else { @pop_refusal(chain) }
}

// Whether this is the queue `before`, with the chain added behind its furthest index.
pub spec fn Queue.results_from_late_pop(self, before: Queue, chain: Chain) -> Bool {
  @size == before.size
    and @furthest == before.furthest
    and every other: Chain {
      @chains.has(other) == (before.chains.has(other) or other == chain)
    }
    and every unwrapped: Unwrapped {
      index = unwrapped.furthest - before.lag(chain.index)
      if before.is_ordered_by(unwrapped) { @is_ordered_by(unwrapped.with_index(chain.head, index)) }
    }
}

pub fn Queue.pop_v1(edit self, chain: Chain) fails Refusal {
  claim succeeds == ((old self).refusal_in_v1(chain) is none)
  claim if fails refusal {
    (old self).refusal_in_v1(chain) == refusal and identical(self, old self)
  }

  if @is_too_far_from_oldest(chain) { @pop_late(chain) } else { @pop(chain) }
}

fn Queue.is_too_far_from_oldest(self, chain: Chain) -> Bool {
  claim result == @differs_in_v1(chain)

  oldest = @chains.first() else return false
  furthest = @furthest else panic("that chain was popped")
  step = distance(furthest, chain.index)
  0 < step <= @size
    and distance(oldest.index, furthest) + step > @size
    and chain.head < @size
    and not @is_in_flight(chain.head)
}

fn Queue.pop_late(edit self, chain: Chain) fails Refusal {
  proved require @differs_in_v1(chain)
  claim if succeeds { @results_from_late_pop(old self, chain) }

  furthest = @furthest else panic("the queue has a chain in flight")
  @chains.insert(@late_position(furthest, chain.index), chain)
  @indexes[chain.head] = chain.index
  @peak = max(@peak, @chains.size)
}
