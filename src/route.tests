import random

fn route_through(is_relevant: [Bool]) -> Route {
  Route.through(is_relevant) else panic("some thread is relevant")
}

test "a column that no thread needs has no route" {
  expect Route.through([]) is none
  expect Route.through([false, false]) is none
}

test "a column goes to the shortest queue that it hasn't visited" {
  var route = route_through([true, false, true, true])
  queue_lengths: List<Size> = [5, 0, 9, 2]
  for expected in [3, 0, 2, 3] {
    expect route.next_stop(queue_lengths) == expected
    route.record_visit(expected)
  }

  expect route.round == 1 and route.visited() == [3]
}

test "each round visits each relevant thread once, whatever the queues do" (
  is_relevant: [Bool; 6],
  seed: u64,
) {
  relevant = List.filled_by(6, thread => thread).filter(thread => is_relevant[thread])
  var route = Route.through(is_relevant) else {
    expect relevant.is_empty()
    return
  }

  var rng = random.new(seed)
  for round in 0..4 {
    var seen = List<Int>()
    for _ in relevant {
      expect route.round == round
      thread = route.next_stop(List<Size>.filled_by(6, _ => rng.below(3)))
      route.record_visit(thread)
      seen.push(thread)
    }

    expect seen.sorted() == relevant
  }
}
