// All the queues, and the changes that can be made to them. Nothing here waits or saves.
import ./queue { Chain, Queue, QueueSize }
import ./refusal { Refusal }

pub const max_queues = 10_000

// A name is printable ASCII with no spaces, so it's always one word of a line.
pub type Name = Text where 1 <= it.size <= 64 and it.bytes.all(byte => byte is '!'..='~')

pub type Change =
  | open(name: Name, size: QueueSize)
  | pop(name: Name, chain: Chain)
  | used(name: Name, head: u16)

pub type State { pub readonly queues: Map<Name, Queue> = Map() }

pub fn State.new() -> State { State {} }

pub fn State.queue(self, name: Name) -> read Queue fails Refusal {
  @queues.get(name) else fail :no_queue
}

// Makes the change, or fails and changes nothing.
pub fn State.apply(edit self, change: Change) fails Refusal {
  match change {
    :open(name, size) => @open(name, size)
    :pop(name, chain) => {
      edit found = @queues.get(name) else fail :no_queue
      found.pop(chain)
    }
    :used(name, head) => {
      edit found = @queues.get(name) else fail :no_queue
      found.complete(head)
    }
  }
}

fn State.open(edit self, name: Name, size: QueueSize) fails Refusal {
  if @queues.get(name) is some(existing) {
    if existing.size != size { fail :size_differs }
    return
  }

  if @queues.size >= max_queues { fail :too_many_queues }
  @queues[name] = Queue.new(size)
}
