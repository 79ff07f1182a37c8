// Matrix factorization in the manner of NOMAD (Yun and others, 2014). Each thread keeps its own
// extracts' factors, and the assays' columns come to it by mail. A step changes one extract and one
// column, and the thread owns both, so the arithmetic needs no locks.
import cores
import random
import ./column { Column }
import ./descent { Offset, Step }
import ./factors { FactorCount, Factors }
import ./groups { Groups }
import ./mail { Mail }
import ./model { Learned, Model }
import ./route { Route, Thread }
import ./scale
import ./series { Series }
import ./shard { Shard, ThreadCount }

const first_rate: F32 = 0.05

pub type Rounds = u32 where it >= 1
pub type Penalty = F32 where 0.0 <= it <= 1.0

pub data Settings {
  threads: ThreadCount,
  factors: FactorCount,
  rounds: Rounds,
  penalty: Penalty,
  seed: u64,
}

// Learns from `fitted`, which has each assay's results.
pub fn fit(take fitted: List<Series>, extract_count: Size, settings: Settings) -> Model {
  var mailboxes = mail.open_mailboxes(settings.threads)
  learned = with Mail = edit mailboxes { run_threads(fitted, extract_count, settings) }
  mail.close_mailboxes(mailboxes)
  learned
}

// Each thread hands in what it has learned as it ends.
locked port Findings = Model { add, snapshot }

fn run_threads(take fitted: List<Series>, extract_count: Size, settings: Settings) -> Model {
  var rng = random.new(settings.seed)
  scales = scale.of_assays(fitted)
  seating = shard.deal(fitted, extract_count, scales, settings.threads, edit rng)
  untrained = Model.untrained(scales, Groups.of(fitted, extract_count, scales))
  if seating.is_narrow() {
    train(untrained, seating.shards<u16>(fitted, scales), settings, edit rng)
  } else {
    train(untrained, seating.shards<u32>(fitted, scales), settings, edit rng)
  }
}

fn train<O: Offset + Plain>(
  take untrained: Model,
  shards: [Shard<O>],
  settings: Settings,
  edit rng: random.Rng,
) -> Model {
  // The columns are made just once.
  claim new_columns.calls.size == 1

  var sender = mail.Sender.new(settings.threads)
  sender.forward(new_columns(untrained.assays.size, shards, settings, edit rng))
  with Findings = take untrained {
    cores.each(settings.threads, thread => Findings.add(work(thread, shards[thread], settings)))
    Findings.snapshot()
  }
}

fn new_columns<O>(
  assay_count: Size,
  shards: [Shard<O>],
  settings: Settings,
  edit rng: random.Rng,
) -> List<Column> {
  // An assay gets exactly one column if some thread needs it, and that's routed to just those
  // threads.
  claim every assay in 0..assay_count {
    result.count(each => each.assay == assay) == Int(shards.any(own => own.has_cells(assay)))
  }

  claim every each in result { each.assay < assay_count and is_new(each, shards) }

  // Together they'll make exactly the visits that each thread waits for.
  claim every thread, own in shards {
    if own.portions.size == assay_count {
      column.visits_left(result, thread, settings.rounds)
        == own.column_count() * Int(settings.rounds)
    }
  }

  var columns = List<Column>()
  for assay in 0..assay_count {
    invariant every each in columns { each.assay < assay and is_new(each, shards) }
    invariant every done in 0..assay {
      columns.count(each => each.assay == done) == Int(shards.any(own => own.has_cells(done)))
    }

    invariant every thread, own in shards {
      if own.portions.size == assay_count {
        column.visits_left(columns, thread, settings.rounds)
          == own.portions[..assay].count(portion => not portion.batches.is_empty())
            * Int(settings.rounds)
      }
    }

    if Route.through(shards.map(each => each.needs(assay))) is some(route) {
      pace = descent.pace_of(shards.sum(each => each.cell_count(assay)))
      columns.push(Column.new(assay, route, factors.starting(settings.factors, edit rng), pace))
    }
  }

  columns
}

// Says that the column has yet to set out, and that its stops are the threads that have cells in
// it.
spec fn is_new<O>(made: Column, shards: [Shard<O>]) -> Bool {
  made.route.round == 0 and made.route.visit_count == 0 and every thread: Thread {
    made.route.stops.has(thread) == (thread < shards.size and shards[thread].has_cells(made.assay))
  }
}

// One thread's whole job. It knows how many visits it's due, so it can end without asking the
// others, and it waits only when its own mailbox is empty.
fn work<O: Offset + Plain>(thread: Thread, own: Shard<O>, settings: Settings) -> Learned {
  // A column is only retired after its last round, and never travels on after that.
  claim before Column.retire(done) { done.route.round >= settings.rounds }
  claim before mail.Sender.forward(_, sent) {
    every each in sent { each.route.round < settings.rounds }
  }

  // It takes columns from its own mailbox alone, and records the visits as its own.
  claim before Mail.collect(mailbox, _) { mailbox == thread }
  claim before Route.record_visit(_, visited) { visited == thread }

  var rng = random.stream(settings.seed, thread)
  var table = own.new_table(() => factors.starting(settings.factors, edit rng))
  var sender = mail.Sender.new(settings.threads), retired = List<(Size, Factors)>()
  column_count = own.column_count()
  hand_capacity = mail.hand_capacity(column_count, settings.threads)

  // Several threads take the columns in no fixed order anyway. One keeps to a simple, exact one.
  in_turn = settings.threads == 1
  var visits_due = column_count * Int(settings.rounds)
  while visits_due > 0 {
    var hand = mail.receive(thread, hand_capacity), traveling = List<Column>()
    column.visit(
      edit hand,
      thread,
      own,
      edit table,
      in_turn,
      round => settings.step_in_round(round),
    )
    visits_due -= hand.size
    traveling.reserve(hand.size)
    for visitor in take hand {
      if visitor.route.round < settings.rounds {
        traveling.push(visitor)
      } else {
        retired.push(visitor.retire())
      }
    }

    sender.forward(traveling)
  }

  Learned { extracts: own.read_table(table), assays: retired }
}

// Steps get steadily smaller. Each column goes by its own round, since there's no shared one.
fn Settings.step_in_round(self, round: Size) -> Step {
  Step { rate: first_rate * F32(@rounds - round) / F32(@rounds), penalty: @penalty }
}
