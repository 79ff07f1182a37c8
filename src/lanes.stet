// Has a thread work on four of the columns in its hand at once. Each lane has its own band of the
// thread's extracts, and takes every column through that band. A column is in one lane at a time,
// so the result is exactly that of doing those runs one after another.
import masks
import ./descent { Mover, Offset, Run, lane_count }
import ./shard { Shard }

// One lane's work on one column. A job is the column's position in the hand.
data Task<O> { job: Size, run: Run<O> }

// Takes a step for each of the shard's cells in each column. `assays` has the columns' assays.
// `on_start` is told of each job and band as its run begins, so that a test can follow.
pub inline fn work_through<O: Offset + Plain>(
  edit columns: [Mover],
  assays: [Size],
  own: Shard<O>,
  edit table: [F32],
  on_start: fn(Size, Size),
) {
  (tasks, bounds) = list_tasks(assays, own)
  var jobs: [Size; lane_count] = [0; lane_count]
  var runs = [Run<O> { band_start: 0, batches: [], last_size: 1 }; lane_count]
  var next = [bounds[0], bounds[1], bounds[2], bounds[3]]
  var upcoming = [runs[0].batches; lane_count], trail = descent.new_trail()

  // Each has a bit for each lane. A lane is idle between runs, and done after its last.
  var idle = all_lanes, done = u64(0)
  while done != all_lanes {
    while idle != done {
      lane = masks.first_set_bit(idle & ~done)
      if next[lane] == bounds[lane + 1] {
        done |= u64(1) << lane
        continue
      }

      task = tasks[next[lane]]
      next[lane] += 1
      upcoming[lane] = tasks[min(next[lane], bounds[lane + 1] - 1)].run.batches
      descent.prefetch_start(upcoming[lane])

      // A lane seldom catches up with another, unless the hand is small.
      for other in 0..lane_count {
        if (jobs[other] == task.job) & ((idle >> other) & 1 == 0) {
          descent.descend(edit columns[task.job], edit table, runs[other])
          idle |= u64(1) << other
        }
      }

      on_start(task.job, lane)
      (jobs[lane], runs[lane]) = (task.job, task.run)
      idle ^= u64(1) << lane
    }

    if idle != 0 {
      for lane in 0..lane_count {
        if (idle >> lane) & 1 == 0 {
          descent.descend(edit columns[jobs[lane]], edit table, runs[lane])
        }
      }

      idle = all_lanes
      continue
    }

    count = min(
      min(runs[0].batches.size, runs[1].batches.size),
      min(runs[2].batches.size, runs[3].batches.size),
    )

    descent.descend_together(edit columns, jobs, edit table, runs, count, upcoming, edit trail)
    for lane in 0..lane_count {
      runs[lane].batches = runs[lane].batches[count..]
      idle |= u64(runs[lane].batches.is_empty()) << lane
    }
  }
}

const all_lanes: u64 = (1 << lane_count) - 1

// Returns each lane's tasks in turn, and the bounds between them. The lanes go around the jobs in
// the same order, and start a quarter of the work apart.
inline fn list_tasks<O: Offset + Plain>(
  assays: [Size],
  own: Shard<O>,
) -> (List<Task<O>>, [Size; lane_count + 1]) {
  total = assays.sum(assay => own.portions[assay].batches.size)
  var tasks = List<Task<O>>(), bounds: [Size; lane_count + 1] = [0; lane_count + 1]
  var first: Size = 0, skipped = 0
  tasks.reserve(lane_count * assays.size)
  for band in 0..lane_count {
    while lane_count * skipped < band * total {
      skipped += own.portions[assays[first]].batches.size
      first += 1
    }

    for i in first..first + assays.size {
      job = if i < assays.size { i } else { i - assays.size }
      if own.run(assays[job], band) is some(run) { tasks.push(Task { job, run }) }
    }

    bounds[band + 1] = tasks.size
  }

  (tasks, bounds)
}
