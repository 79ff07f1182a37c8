// Has a thread work on four of the columns in its hand at once. Each lane has its own band of the
// thread's extracts, and takes every column through that band. A column is in one lane at a time,
// so the result is exactly that of doing those runs one after another.
import arrays
import ./descent { Mover, Run, lane_count }
import ./shard { Portion }

// A job is a column's position in the hand. `run` is what's left of the one that the lane is on,
// and `jobs_left` counts those not yet begun.
data Lane { job: Size, run: Run, next_job: Size, jobs_left: Size }

fn Lane.is_idle(self) -> Bool { @run.batches.is_empty() }

// Takes a step for every cell of every column, which are in `portions`. `on_start` is told of each
// job and band as its run begins, so that a test can follow.
pub inline fn work_through(
  edit columns: [Mover],
  portions: [read Portion],
  edit table: [F32],
  on_start: fn(Size, Size),
) {
  var lanes = spread_out(portions)
  loop {
    for band in 0..lane_count {
      while lanes[band].is_idle() and lanes[band].jobs_left > 0 {
        job = lanes[band].next_job
        lanes[band].next_job = if job + 1 < columns.size { job + 1 } else { 0 }
        lanes[band].jobs_left -= 1
        run = portions[job].run(band) else continue

        // A lane seldom catches up with another, unless the hand is small.
        for edit other in lanes {
          if other.job == job and not other.is_idle() { other.finish(edit columns, edit table) }
        }

        on_start(job, band)
        (lanes[band].job, lanes[band].run) = (job, run)
        portions[lanes[band].next_job].prefetch(band)
      }
    }

    if not lanes.any(lane => lane.is_idle()) {
      advance_together(edit lanes, edit columns, edit table)
    } else if lanes.any(lane => lane.is_idle() and lane.jobs_left == 0) {
      for edit lane in lanes { lane.finish(edit columns, edit table) }
      if lanes.all(lane => lane.jobs_left == 0) { return }
    }
  }
}

// The lanes go around the jobs in the same order, and start a quarter of the work apart.
fn spread_out(portions: [read Portion]) -> [Lane; lane_count] {
  idle = Run { batches: [], last_size: 1 }
  var lanes = [Lane { job: 0, run: idle, next_job: 0, jobs_left: portions.size }; lane_count]
  total = portions.sum(portion => portion.batches.size)
  var done = 0
  for job, portion in portions {
    for band in 1..lane_count {
      if lane_count * done <= band * total { lanes[band].next_job = job }
    }

    done += portion.batches.size
  }

  lanes
}

fn Lane.finish(edit self, edit columns: [Mover], edit table: [F32]) {
  if @is_idle() { return }
  descent.descend(edit columns[@job], edit table, @run)
  @run.batches = []
}

inline fn advance_together(
  edit lanes: [Lane; lane_count],
  edit columns: [Mover],
  edit table: [F32],
) {
  var four = arrays.map(lanes, lane => columns[lane.job])
  count = descent.descend_together(edit four, edit table, arrays.map(lanes, lane => lane.run))
  for band, edit lane in lanes {
    columns[lane.job] = four[band]
    lane.run.batches = lane.run.batches[count..]
  }
}
