// Has a thread work on four of the columns in its hand at once, each in a lane.
//
// Every column goes through the thread's extracts in the same order, from first to last. Giving
// each lane a part of them would keep the lanes apart, but the parts then come in varying orders,
// and each thread can settle on its own mirror image of the factors.
import ./descent { Mover, Offset, Run, lane_count }

// Takes a step for each cell of `runs[i]` in `columns[i]`.
pub inline fn work_through<O: Offset + Plain>(
  edit columns: [Mover],
  runs: [Run<O>],
  edit table: [F32],
) {
  if runs.size < lane_count { return work_in_turn(edit columns, runs, edit table) }

  // The longest go first, so that little is left once there are too few to fill the lanes.
  var queue = List<Size>.filled_by(runs.size, i => i)
  queue.sort_by_int(i => -runs[i].batches.size)

  // Each lane has a column, and what's left of its run.
  var picks = [queue[0], queue[1], queue[2], queue[3]]
  var left = [runs[picks[0]], runs[picks[1]], runs[picks[2]], runs[picks[3]]]
  var started: Size = lane_count, trail = descent.new_trail()
  loop {
    count = min(
      min(left[0].batches.size, left[1].batches.size),
      min(left[2].batches.size, left[3].batches.size),
    )

    if count == 0 { break }
    upcoming = runs[queue[min(started, queue.size - 1)]].batches
    descent.prefetch_start(upcoming)
    descent.descend_together(edit columns, picks, edit table, left, count, upcoming, edit trail)
    for lane in 0..lane_count {
      left[lane].batches = left[lane].batches[count..]
      if left[lane].batches.is_empty() and started < queue.size {
        (picks[lane], left[lane]) = (queue[started], runs[queue[started]])
        started += 1
      }
    }
  }

  for lane in 0..lane_count {
    descent.descend(edit columns[picks[lane]], edit table, left[lane])
  }
}

// Does the same, but one column at a time.
pub fn work_in_turn<O: Offset + Plain>(edit columns: [Mover], runs: [Run<O>], edit table: [F32]) {
  for i, run in runs { descent.descend(edit columns[i], edit table, run) }
}
