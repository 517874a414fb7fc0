// What available-index order means across any number of wraps. It's only here for claims.
part of queue

// The indexes as they would be if they never wrapped: the furthest, and the latest of each head. A
// queue doesn't keep these, so claims are about any that fit it.
pub spec data Unwrapped { furthest: Int, by_head: List<Int> }

// **Available-index order.** The chains are in the order of their unwrapped indexes, however far
// apart those are, and the stragglers are just those that are more than the size behind.
pub spec fn Queue.is_ordered_by(self, unwrapped: Unwrapped) -> Bool {
  Unwrapped { furthest, by_head } = unwrapped
  by_head.size == @size
    and furthest.floor_mod(65_536) == (@furthest else 0)
    and every i, chain in @chains {
      by_head[chain.head].floor_mod(65_536) == chain.index
        and by_head[chain.head] <= furthest
        and (furthest - by_head[chain.head] > @size) == (i < @stragglers)
    }
    and every i in 0..@chains.size {
      every j in i + 1..@chains.size { by_head[@chains[i].head] < by_head[@chains[j].head] }
    }
}

// What a reported index stands for.
spec fn Queue.unwrap(self, unwrapped: Unwrapped, index: u16) -> Int {
  if @is_advance(index) {
    unwrapped.furthest + @lead(index)
  } else {
    unwrapped.furthest - @lag(index)
  }
}

// A new chain gets its unwrapped index, and keeps that for as long as it's in flight.
pub spec fn Queue.after_pop(self, unwrapped: Unwrapped, chain: Chain) -> Unwrapped {
  if @chains.has(chain) { return unwrapped }
  unwrapped.with_index(chain.head, @unwrap(unwrapped, chain.index))
}

spec fn Unwrapped.with_index(self, head: u16, index: Int) -> Unwrapped {
  if head >= @by_head.size { return self }
  Unwrapped {
    furthest: max(@furthest, index),
    by_head: @by_head[..head] + [index] + @by_head[head + 1..],
  }
}

// Only a chain on the same lap stands in the way of a pop.
pub proof fn earlier_laps_are_no_obstacle(queue: Queue, unwrapped: Unwrapped, chain: Chain) {
  require queue.is_ordered_by(unwrapped)
  require queue.pop_refusal(chain) is none | some(:index_in_flight)
  require not queue.chains.has(chain)

  claim (queue.pop_refusal(chain) is some(:index_in_flight)) == any other in queue.chains {
    unwrapped.by_head[other.head] == queue.unwrap(unwrapped, chain.index)
  }
}

// A new pop that's ahead comes last, and may leave more stragglers behind.
proof fn advance_keeps_order(before: Queue, after: Queue, chain: Chain, unwrapped: Unwrapped) {
  require before.is_ordered_by(unwrapped), before.is_advance(chain.index)
  require after.size == before.size, after.furthest == chain.index
  require after.chains == before.chains + [chain]
  require before.stragglers <= after.stragglers <= before.chains.size
  require every i in before.stragglers..after.stragglers {
    before.lag(before.chains[i].index) + before.lead(chain.index) > before.size
  }

  claim after.is_ordered_by(
    unwrapped.with_index(chain.head, unwrapped.furthest + before.lead(chain.index))
  )
}

// A late pop goes in somewhere after the stragglers.
proof fn late_pop_keeps_order(before: Queue, after: Queue, chain: Chain, unwrapped: Unwrapped) {
  require before.is_ordered_by(unwrapped)
  require after.size == before.size, after.furthest == before.furthest
  require after.stragglers == before.stragglers
  require any at in before.stragglers..=before.chains.size {
    after.chains == before.chains[..at] + [chain] + before.chains[at..]
  }

  claim after.is_ordered_by(
    unwrapped.with_index(chain.head, unwrapped.furthest - before.lag(chain.index))
  )
}
