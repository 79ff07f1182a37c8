import cores
import ./route { Route }

fn columns_for(assays: [Size], is_relevant: [Bool]) -> List<Column> {
  var columns = List<Column>()
  for assay in assays {
    route = Route.through(is_relevant) else panic("some thread is relevant")
    columns.push(Column.new(assay, route, [F32(0); 16], 1.0))
  }

  columns
}

// Receives at least `count` columns, and returns their assays.
fn receive_assays(thread: Thread, count: Size) -> List<Size> {
  var assays = List<Size>()
  while assays.size < count {
    for column in take receive(thread, 2) { assays.push(column.retire().0) }
  }

  assays
}

test "columns fill the shortest queues that they need, and arrive in order" {
  var mailboxes = open_mailboxes(4)
  with Mail = edit mailboxes {
    var sender = Sender.new(4)
    sender.forward(columns_for([0, 1], [true, false, false, false]))
    sender.forward(columns_for([2, 3, 4, 5, 6, 7, 8], [true, true, false, true]))
    expect receive_assays(0, 3) == [0, 1, 6]
    expect receive_assays(1, 3) == [2, 4, 7]
    expect Mail.queue_length(2) == 0
    expect receive_assays(3, 3) == [3, 5, 8]
  }

  close_mailboxes(mailboxes)
}

test "a delivery tells the sender about the columns that others have queued" {
  var mailboxes = open_mailboxes(2)
  with Mail = edit mailboxes {
    var other = Sender.new(2), sender = Sender.new(2)
    other.forward(columns_for([0, 1, 2], [true, false]))
    sender.forward(columns_for([3], [true, false]))
    sender.forward(columns_for([4, 5, 6], [true, true]))
    expect receive_assays(0, 4) == [0, 1, 2, 3]
    expect receive_assays(1, 3) == [4, 5, 6]
  }

  close_mailboxes(mailboxes)
}

test "a waiting thread gets each column once, while two others send at the same time" {
  simulate(only: [], () => {
    var mailboxes = open_mailboxes(3)
    with Mail = edit mailboxes {
      cores.each(3, thread => {
        if thread == 0 {
          expect receive_assays(0, 4).sorted() == [1, 2, 11, 12]
        } else {
          var sender = Sender.new(3)
          for assay in [thread, thread + 10] { sender.forward(columns_for([assay], [true])) }
        }
      })
    }

    close_mailboxes(mailboxes)
  })
}

test "a hand is at most half of a thread's share of the columns, but never empty" {
  expect hand_capacity(900, 4) == 113
    and hand_capacity(3, 256) == 1
    and hand_capacity(9000, 1) == max_hand
}
