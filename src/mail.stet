// Each thread has a mailbox, where columns wait for it. Each mailbox has a lock of its own, which
// is held only while columns are moved in or out.
import tasks
import ./column { Column }
import ./route { Thread }

// A thread collects several columns at once, so that it takes the lock less often and can keep its
// lanes full.
const max_hand = 512
const has_mail = tasks.Notify.new()

// It's provided by a list of mailboxes, and `thread` picks one. `deliver` returns the new length of
// the queue.
pub port Mail {
  deliver(thread: Int, take columns: List<Column>) -> Size
  collect(thread: Int, most: Size) -> List<Column>
  queue_length(thread: Int) -> Size
}

pub locked type Mailbox { queue: Deque<Column> }

pub Mailbox is Mail {
  fn deliver(edit self, thread: Int, take columns: List<Column>) -> Size {
    claim identical(@queue.items(), old @queue.items() + old columns) and result == @queue.size

    // A thread only sleeps while its mailbox is empty.
    if @queue.is_empty() { has_mail.derive(thread).wake_all() }
    for column in take columns { @queue.push_back(column) }
    @queue.size
  }

  fn collect(edit self, _thread: Int, most: Size) -> List<Column> {
    claim identical(result + @queue.items(), old @queue.items())
    claim result.size == min(old @queue.size, most)

    hand_size = min(@queue.size, most)
    var hand = List<Column>()
    hand.reserve(hand_size)
    while hand.size < hand_size and @queue.pop_front() is some(column) { hand.push(column) }
    hand
  }

  fn queue_length(self, _thread: Int) -> Size { @queue.size }
}

pub fn open_mailboxes(count: Size) -> List<Mailbox> {
  var mailboxes = List<Mailbox>()
  for _ in 0..count { mailboxes.push(Mailbox { queue: Deque() }) }
  mailboxes
}

pub fn close_mailboxes(take mailboxes: List<Mailbox>) {
  for mailbox in take mailboxes {
    Mailbox { queue } = take mailbox
    discard_empty(queue.into_list())
  }
}

// A thread passes nothing on until it has worked through its hand, so it takes at most half of its
// share of the columns. Otherwise it could hold them all while the other threads had none.
pub fn hand_capacity(column_count: Size, thread_count: Size) -> Size {
  min(column_count.ceil_div(2 * thread_count), max_hand)
}

// Returns the oldest columns in the thread's mailbox, up to `most`, and waits if there are none.
pub fn receive(thread: Thread, most: Size) -> List<Column> {
  waiting = Mail.collect(thread, most)
  if not waiting.is_empty() { return waiting }
  discard_empty(waiting)

  has_arrived = has_mail.derive(thread).wait_until(forever, () => Mail.queue_length(thread) > 0)
  if not has_arrived { panic("nothing cancels a fit") }
  Mail.collect(thread, most)
}

// What one thread believes about the queues' lengths. Asking every mailbox would take a lock for
// each, so it goes by the replies to its own deliveries.
pub type Sender { queue_lengths: List<Size> }

pub fn Sender.new(thread_count: Size) -> Sender {
  Sender { queue_lengths: List<Size>.filled(thread_count, 0) }
}

// Sends each column to the shortest queue among the threads that it has yet to visit. Each column
// counts toward its queue at once, so that they don't all pick the same one.
pub fn Sender.forward(edit self, take columns: List<Column>) {
  // A column is only ever delivered to a thread that it still has to visit in this round.
  claim before Mail.deliver(to, parcel) { are_due_at(parcel, to) }

  var parcels = List<List<Column>>()
  for _ in 0..@queue_lengths.size { parcels.push([]) }
  for column in take columns {
    invariant every to, parcel in parcels { are_due_at(parcel, to) }

    thread = column.route.next_stop(@queue_lengths)
    @queue_lengths[thread] += 1
    parcels[thread].push(column)
  }

  for thread, parcel in take parcels {
    if parcel.is_empty() {
      discard_empty(parcel)
    } else {
      @queue_lengths[thread] = Mail.deliver(thread, parcel)
    }
  }
}

spec fn are_due_at(columns: [Column], thread: Int) -> Bool {
  every column in columns { column.route.unvisited().any(stop => stop == thread) }
}

// Even an empty list of columns can't simply be dropped.
fn discard_empty(take columns: List<Column>) {
  for _column in take columns { panic("a column would have been lost") }
}
