// One queue, and the rules for the chains that it has in flight.

// Beyond half the range of an index, two indexes could each be taken for the earlier one.
pub const max_size = 32_768

pub type QueueSize = Int where 1 <= it <= max_size

pub type Queue { pub readonly size: QueueSize }

pub fn Queue.new(size: QueueSize) -> Queue { Queue { size } }
