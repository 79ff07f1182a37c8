import cores
import ./route { Route }

fn columns_for(assays: [Size], is_relevant: [Bool]) -> List<Column> {
  var columns = List<Column>()
  for assay in assays {
    route = Route.through(is_relevant) else panic("some thread is relevant")
    columns.push(Column.new(assay, route, [F32(0); 16]))
  }

  columns
}

// Receives at least `count` columns, and returns their assays.
fn receive_assays(thread: Thread, count: Size) -> List<Size> {
  var assays = List<Size>()
  while assays.size < count {
    for column in take receive(thread) { assays.push(column.retire().0) }
  }

  assays
}

test "columns fill the shortest queues that they need, and arrive in order" {
  var mailboxes = open_mailboxes(4)
  with Mail = edit mailboxes {
    forward(columns_for([0, 1], [true, false, false, false]), 4)
    forward(columns_for([2, 3, 4, 5, 6, 7, 8], [true, true, false, true]), 4)
    expect receive_assays(0, 3) == [0, 1, 6]
    expect receive_assays(1, 3) == [2, 4, 7]
    expect Mail.queue_length(2) == 0
    expect receive_assays(3, 3) == [3, 5, 8]
  }

  close_mailboxes(mailboxes)
}

test "a waiting thread gets each column once, while two others send at the same time" {
  simulate(only: [], () => {
    var mailboxes = open_mailboxes(3)
    with Mail = edit mailboxes {
      cores.each(3, thread => {
        if thread == 0 {
          expect receive_assays(0, 4).sorted() == [1, 2, 11, 12]
        } else {
          for assay in [thread, thread + 10] { forward(columns_for([assay], [true]), 3) }
        }
      })
    }

    close_mailboxes(mailboxes)
  })
}
