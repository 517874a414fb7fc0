// A model of a backend that reports on the queue `ring` just as README.md tells it to. Its ring
// goes on at its own pace, and its reports follow in order.
import ./queue { Chain }

type Report = pop(Chain) | used(head: u16)

pub type Backend {
  // The chains that it has popped and hasn't completed, in order.
  pub readonly in_flight: List<Chain> = [],
  last_index: u16,

  // Its first report that isn't confirmed, and all those after it, whether or not they were sent.
  pending: List<Report> = [],
}

pub fn Backend.new(first_index: u16) -> Backend { Backend { last_index: first_index -% 1 } }

// Completes the head's chain if it has one, or else pops it, that many indexes on.
pub fn Backend.work_on(edit self, head: u16, stride: u16 = 1) {
  if @in_flight.find_where(chain => chain.head == head) is some(position) {
    @in_flight.remove(position)
    @pending.push(:used(head))
  } else {
    @last_index = @last_index +% stride
    chain = Chain { head, index: @last_index }
    @in_flight.push(chain)
    @pending.push(:pop(chain))
  }
}

pub fn Backend.is_up_to_date(self) -> Bool { @pending.is_empty() }

// The lines that it sends, or repeats, without waiting. A head's next pop has to wait until its
// `USED` is confirmed, and the later reports wait behind that.
pub fn Backend.batch(self) -> List<Text> {
  var lines = List<Text>(), used_heads = Set<u16>()
  for report in @pending {
    match report {
      :pop(chain) if used_heads.has(chain.head) => break
      :pop(chain) => lines.push("POP ring {chain.head} {chain.index}")
      :used(head) => {
        lines.push("USED ring {head}")
        used_heads.add(head)
      }
    }
  }

  lines
}

// Takes the replies that it got to a batch, which may be only the first few. From the first report
// that failed, they're ignored.
pub fn Backend.take_replies(edit self, replies: [Text]) {
  failed =
    replies.find_where(reply => reply is "ERR unconfirmed" | "ERR not_saved" | "ERR no_memory")
  @pending.remove_range(0, failed else replies.size)
}

// What `RECOVER` has to give once it's up to date.
pub fn Backend.recovery(self) -> Text {
  "OK {@in_flight.size}" + @in_flight.map(chain => "\n{chain.head} {chain.index}").join("")
}
