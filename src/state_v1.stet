// **Only for old data.** Replays the first version's changes, by the rule in queue_v1.stet.
part of state

pub spec fn State.allows_v1(self, change: Change) -> Bool {
  if change is :pop(name, chain) and @queues.get(name) is some(found) {
    found.refusal_in_v1(chain) is none
  } else {
    @refusal_of(change) is none
  }
}

// A change has today's effect, unless it's a pop that only the first version took for a late one.
pub spec fn State.results_from_v1(self, before: State, change: Change) -> Bool {
  match change {
    :pop(name, chain)
      if before.queues.get(name) is some(earlier) and earlier.differs_in_v1(chain) => @queues.get(
        name
      ) is some(later)
        and later.results_from_late_pop(earlier, chain)
        and @keeps_tokens(before, change)
        and every other: Name {
          other == name or identical(@queues.get(other), before.queues.get(other))
        }
    else => @results_from(before, change)
  }
}

pub fn State.apply_v1(edit self, change: Change) fails Refusal {
  claim succeeds == (old self).allows_v1(change)
  claim if succeeds { @results_from_v1(old self, change) }
  claim if fails { identical(self, old self) }

  :pop(name, chain) = change else return @apply(change)
  edit found = @queues.get(name) else fail :no_queue
  found.pop_v1(chain)
}
