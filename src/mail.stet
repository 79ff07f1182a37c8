// Each thread has a mailbox, where columns wait for it. Each mailbox has a lock of its own, which
// is held only while columns are moved in or out.
import tasks
import ./column { Column }
import ./route { Thread }

// A thread collects several columns at once, so that it takes the lock less often.
const max_hand = 32
const has_mail = tasks.Notify.new()

// It's provided by a list of mailboxes, and `thread` picks one.
pub port Mail {
  deliver(thread: Int, take columns: List<Column>)
  collect(thread: Int) -> List<Column>
  queue_length(thread: Int) -> Size
}

pub locked type Mailbox { queue: Deque<Column> }

pub Mailbox is Mail {
  fn deliver(edit self, thread: Int, take columns: List<Column>) {
    // A thread only sleeps while its mailbox is empty.
    if @queue.is_empty() { has_mail.derive(thread).wake_all() }
    for column in take columns { @queue.push_back(column) }
  }

  // A thread passes nothing on until it has worked through its hand, so it takes at most half of
  // the queue. Otherwise it could hold every column while the other threads had none.
  fn collect(edit self, _thread: Int) -> List<Column> {
    hand_size = min(@queue.size.ceil_div(2), max_hand)
    var hand = List<Column>()
    hand.reserve(hand_size)
    while hand.size < hand_size and @queue.pop_front() is some(column) { hand.push(column) }
    hand
  }

  fn queue_length(self, _thread: Int) -> Size { @queue.size }
}

pub fn open_mailboxes(count: Size) -> List<Mailbox> {
  var mailboxes = List<Mailbox>()
  for _ in 0..count { mailboxes.push(Mailbox { queue: Deque() }) }
  mailboxes
}

pub fn close_mailboxes(take mailboxes: List<Mailbox>) {
  for mailbox in take mailboxes {
    Mailbox { queue } = take mailbox
    discard_empty(queue.into_list())
  }
}

// Returns the oldest columns in the thread's mailbox, and waits if there are none.
pub fn receive(thread: Thread) -> List<Column> {
  has_arrived = has_mail.derive(thread).wait_until(forever, () => Mail.queue_length(thread) > 0)
  if not has_arrived { panic("nothing cancels a fit") }
  Mail.collect(thread)
}

// Sends each column to the shortest queue among the threads that it has yet to visit. The queues
// are measured once, and each column that's sent then counts toward its queue.
pub fn forward(take columns: List<Column>, thread_count: Size) {
  var queue_lengths = List<Size>.filled_by(thread_count, thread => Mail.queue_length(thread))
  var parcels = List<List<Column>>()
  for _ in 0..thread_count { parcels.push([]) }
  for column in take columns {
    thread = column.route.next_stop(queue_lengths)
    queue_lengths[thread] += 1
    parcels[thread].push(column)
  }

  for thread, parcel in take parcels {
    if parcel.is_empty() { discard_empty(parcel) } else { Mail.deliver(thread, parcel) }
  }
}

// Even an empty list of columns can't simply be dropped.
fn discard_empty(take columns: List<Column>) {
  for _column in take columns { panic("a column would have been lost") }
}
