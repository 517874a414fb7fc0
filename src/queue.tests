// Pops head 0 at the first index, head 1 at the second, and so on.
fn queue_with(size: QueueSize, indexes: [u16]) -> Queue {
  var queue = Queue.new(size)
  for head, index in indexes { queue.pop(Chain { head: u16(head), index }) }
  queue
}

fn Queue.heads(self) -> List<u16> { @chains.map(chain => chain.head) }

expect queue_with(4, [65_534, 65_535, 0, 1]).heads() == [0, 1, 2, 3]
expect queue_with(4, [0, 65_534, 1, 65_535]).heads() == [1, 3, 0, 2]

// The distance may equal the size, in either direction, but may not exceed it.
expect queue_with(4, [65_534, 2]).heads() == [0, 1]
expect queue_with(4, [2, 65_534]).heads() == [1, 0]
expect queue_with(4, [65_534, 3]) fails :too_far
expect queue_with(4, [3, 65_534]) fails :too_far
expect queue_with(4, [10, 13, 8]) fails :too_far

expect queue_with(4, [7, 8, each(7, 8)]) fails :index_in_flight
expect queue_with(2, [0, 1, 2]) fails :bad_head

test "a head is in flight once, until it's completed once" {
  var queue = queue_with(4, [7, 8])
  queue.pop(Chain { head: 0, index: 7 })
  expect queue.pop(Chain { head: 0, index: 9 }) fails :head_in_flight
  expect queue.heads() == [0, 1]

  queue.complete(0)
  expect queue.complete(each(0, 2, 65_535)) fails :not_in_flight
  queue.pop(Chain { head: 0, index: 9 })
  expect queue.heads() == [1, 0]
}

test "a queue with nothing in flight accepts any index" {
  var queue = queue_with(4, [40_000])
  queue.complete(0)
  queue.pop(Chain { head: 0, index: 0 })
  expect queue.heads() == [0]
}

test "a queue has no furthest index until it's popped, and keeps it when it drains" {
  index: u16 = each(0, 7, 65_535)
  var queue = Queue.new(4)
  expect queue.pop(Chain { head: 4, index }) fails :bad_head
  expect queue.furthest is none
  expect Queue.restore(queue.snapshot()) is some(unused) and unused.furthest is none

  queue.pop(Chain { head: 0, index })
  queue.complete(0)
  expect queue.furthest == index
  expect Queue.restore(queue.snapshot()) is some(drained) and drained.furthest == index
}

test "a stalled chain stays first while the indexes go round, even in the largest queue" {
  size: QueueSize = each(2, 256, 32_767, 32_768)
  var queue = queue_with(size, [0])
  for counter in 1..=2 * 65_536 {
    queue.pop(Chain { head: 1, index: u16(counter % 65_536) })
    expect queue.heads() == [0, 1]
    queue.complete(1)
  }

  for index in size + 1..65_536 - size {
    expect queue.pop(Chain { head: 1, index: u16(index) }) fails :too_far
  }
}

// The models check today's distance rule, and the first version's for old data.
type Version = today | first

fn Queue.pop_as(edit self, version: Version, chain: Chain) {
  match version {
    :today => @pop(chain)
    :first => @pop_v1(chain)
  }
}

// The model numbers its pops with counters that don't wrap, so that their order is plain.
type Counter = Int where 0 <= it <= 11
type SmallHead = u16 where it <= 5
type SmallSize = Int where 1 <= it <= 5
type Step = pop(SmallHead, Counter) | complete(SmallHead)
type Model { size: Int, version: Version, counters: Map<u16, Int> = Map(), highest: Int = 0 }

fn Model.pop(edit self, head: u16, counter: Int) -> Bool {
  if @counters.get(head) is some(earlier) { return (earlier - counter) % 65_536 == 0 }
  if head >= @size or @counters.values().has(counter) { return false }
  highest = if @counters.is_empty() { counter } else { max(@highest, counter) }
  lowest = match @version {
    :today => if @counters.is_empty() { counter } else { min(@highest, counter) }
    :first => min(@counters.values().min() else counter, counter)
  }

  if highest - lowest > @size { return false }
  @counters[head] = counter
  @highest = highest
  true
}

fn is_accepted(attempt: fn() fails Refusal) -> Bool {
  attempt() catch _ { return false }
  true
}

test "a queue agrees with a model whose indexes don't wrap" (size: SmallSize, steps: List<Step>) {
  version = each(Version.all)
  for start in [0, 32_762, 65_530] {
    var queue = Queue.new(size), model = Model { size, version }
    for step in steps {
      match step {
        :pop(head, counter) => {
          chain = Chain { head, index: u16((start + counter) % 65_536) }
          expect is_accepted(() => queue.pop_as(version, chain)) == model.pop(head, counter)
        }
        :complete(head) => {
          was_in_flight = model.counters.swap_remove(head) is not none
          expect is_accepted(() => queue.complete(head)) == was_in_flight
        }
      }

      expect queue.heads() == model.counters.keys().sorted_by(head => model.counters[head])
    }
  }
}

// An index stands for two counters, one on each side of the highest. The one ahead is tried first.
fn Model.pop_index(edit self, head: u16, index: u16) -> Bool {
  behind = @highest - (@highest - index).floor_mod(65_536)
  @pop(head, behind + 65_536) or @pop(head, behind)
}

// Generated indexes would seldom be near a large queue's limits, so these steps aim at them.
type Landmark =
  | oldest
  | furthest
  | size_after_oldest
  | size_after_furthest
  | size_before_furthest
  | opposite_furthest

type Nudge = Int where -2 <= it <= 2
type AimedStep = pop(SmallHead, Landmark, Nudge) | complete(SmallHead)

fn Model.counter_at(self, landmark: Landmark) -> Int {
  oldest = @counters.values().min() else @highest
  match landmark {
    :oldest => oldest
    :furthest => @highest
    :size_after_oldest => oldest + @size
    :size_after_furthest => @highest + @size
    :size_before_furthest => @highest - @size
    :opposite_furthest => @highest + 32_768
  }
}

test "a queue of any size agrees with the model at its limits" (
  any_size: QueueSize,
  start: u16,
  steps: List<AimedStep>,
) {
  version = each(Version.all)
  for size in [any_size, 32_767, 32_768] {
    var queue = Queue.new(size), model = Model { size, version, highest: start }
    for step in steps {
      match step {
        :pop(head, landmark, nudge) => {
          index = u16((model.counter_at(landmark) + nudge).floor_mod(65_536))
          chain = Chain { head, index }
          expect is_accepted(() => queue.pop_as(version, chain)) == model.pop_index(head, index)
        }
        :complete(head) => {
          was_in_flight = model.counters.swap_remove(head) is not none
          expect is_accepted(() => queue.complete(head)) == was_in_flight
        }
      }

      expect queue.heads() == model.counters.keys().sorted_by(head => model.counters[head])
      expect queue.chains.is_empty() or queue.furthest == u16(model.highest.floor_mod(65_536))
    }
  }
}

// A backend that follows its ring. In a burst it pops and completes a free head again and again,
// while its other chains wait.
type Burst = few(Counter) | about_a_lap(Nudge)
type RingStep = pop(SmallHead) | complete(SmallHead) | burst(SmallHead, Burst)

fn Burst.length(self) -> Int {
  match self {
    :few(count) => count
    :about_a_lap(nudge) => 65_535 + nudge
  }
}

test "a backend that follows its ring is never refused, and recovers its chains as it popped them" (
  size: SmallSize,
  start: u16,
  steps: List<RingStep>,
) {
  var queue = Queue.new(size), next = start, in_flight = List<Chain>()
  for step in steps {
    is_free = match step {
      :pop(head) | :complete(head) | :burst(head, _) =>
        head < size and not in_flight.any(chain => chain.head == head)
    }

    match step {
      :pop(head) if is_free => {
        queue.pop(Chain { head, index: next })
        in_flight.push(Chain { head, index: next })
        next +%= 1
      }
      :complete(head) if head < size and not is_free => {
        queue.complete(head)
        in_flight.retain(chain => chain.head != head)
      }
      :burst(head, burst) if is_free => for _ in 0..burst.length() {
        queue.pop(Chain { head, index: next })
        queue.complete(head)
        next +%= 1
      }
      else => {}
    }

    expect queue.chains == in_flight
  }
}

// This index is as far ahead as it's behind. It counts as ahead.
expect queue_with(32_768, [0, 32_768]).heads() == [0, 1]
expect queue_with(32_768, [0, 1, 32_769]).heads() == [0, 1, 2]
