// The record of visits that a column carries, and its choice of where to go next.

pub const max_threads = 256  // The runtime can't start more.
pub type Thread = Int where 0 <= it < max_threads

// `stops` has the threads that have results for the column. The first `visit_count` are those that
// it has visited in this round, in order. `round` is the number of rounds that it has completed.
pub type Route {
  pub readonly stops: List<Thread>,
  pub readonly visit_count: Size = 0,
  pub readonly round: Size = 0,
} where visit_count < stops.size
  // No thread is listed twice, so none can be visited twice in a round.
  claim every thread in @stops { @stops.count(each => each == thread) == 1 }

// Makes a route through those of the threads that are relevant, or returns none if none is.
pub fn Route.through(is_relevant: [Bool]) -> Route? {
  require is_relevant.size <= max_threads
  claim (result is none) == not is_relevant.has(true)
  claim if result is some(route) {
    route.visit_count == 0
      and route.round == 0
      and (every thread in route.stops { thread < is_relevant.size and is_relevant[thread] })
      and (every thread in 0..is_relevant.size {
        not is_relevant[thread] or route.stops.has(thread)
      })
  }

  var stops = List<Thread>()
  for thread, wanted in is_relevant {
    invariant every stop in stops { stop < thread and is_relevant[stop] }

    if wanted { stops.push(thread) }
  }

  if stops.is_empty() { none } else { Route { stops } }
}

pub fn Route.visited(self) -> [Thread] { @stops[..@visit_count] }

pub fn Route.unvisited(self) -> [Thread] { @stops[@visit_count..] }

// How many more times the column has to visit the thread, to complete that many rounds.
pub spec fn Route.visits_left(self, thread: Int, rounds: Int) -> Int {
  opaque

  claim result >= 0

  if @round >= rounds or not @stops.any(stop => stop == thread) { return 0 }
  rounds - @round - Int(@visited().any(stop => stop == thread))
}

// Returns the unvisited thread that has the shortest queue.
pub fn Route.next_stop(self, queue_lengths: [Size]) -> Thread {
  claim @unvisited().has(result) and not @visited().has(result)
  claim every thread in @unvisited() { queue_lengths[result] <= queue_lengths[thread] }

  var best = @stops[@visit_count]
  for thread in @unvisited() {
    if queue_lengths[thread] < queue_lengths[best] { best = thread }
  }

  best
}

// Records a visit to `thread`. If it was the last one left, the next round begins.
pub fn Route.record_visit(edit self, thread: Thread) {
  claim is_permutation(@stops, old @stops)
  claim not (old self).visited().has(thread)

  // A round ends when every thread has been visited, and not before.
  claim if every stop in old @stops { stop == thread or (old self).visited().has(stop) } {
    @round == old @round + 1 and @visit_count == 0
  } else {
    @round == old @round and @visited() == (old self).visited() + [thread]
  }

  // It counts as one visit to this thread, and none to any other.
  claim every rounds: u32 {
    every counted: Thread {
      if old @round < rounds {
        @visits_left(counted, rounds)
          == (old self).visits_left(counted, rounds) - Int(counted == thread)
      }
    }
  }

  offset = @unvisited().find(thread) else panic("a column is only sent to an unvisited thread")
  @stops.swap(@visit_count, @visit_count + offset)
  if @visit_count + 1 < @stops.size {
    // Another thread is still unvisited, so the round goes on.
    spec other = @stops[@visit_count + 1]
    prove other != thread and not @visited().has(other)
    @visit_count += 1
  } else {
    @visit_count = 0
    @round += 1
  }
}
