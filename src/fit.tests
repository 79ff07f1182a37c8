import ./helpers { columns_of, planted_rows, shards_of }
import ./plain { Measurement }

// Planted tables have no noise, so they need hardly any penalty.
const usual = Settings { threads: 3, factors: 3, rounds: 1000, penalty: 0.002, seed: 1 }

test "the fit recovers the results that were left out of a planted table" {
  whole = planted_rows(60, 12, 1.0, 7)

  // The gaps are random. A regular pattern of them can leave several tables that fit equally well.
  var rng = random.new(5)
  is_known = List.filled_by(60 * 12, _ => rng.chance(0.75))
  rows = List.filled_by(60, i => whole[i].filter(each => is_known[12 * i + each.assay]))
  learned = fit(columns_of(rows, 12), 60, Settings { ..usual, threads: each(1, 3) })

  var squared_error = 0.0
  for extract, row in whole {
    for hidden in row.filter(each => not is_known[12 * extract + each.assay]) {
      actual = learned.scales[hidden.assay]?.score(hidden.value) else panic("it has a scale")
      estimate = learned.score(extract, hidden.assay) else panic("it has factors")
      squared_error += (estimate - actual).powi(2)
    }
  }

  // Guessing each assay's mean would be off by about 1.
  expect (squared_error / F64(is_known.count(known => not known))).sqrt() < 0.03
}

test "the fit converges even if every extract is in all four lanes at once" {
  // Full columns of one length go through the extracts in step. Each hand has ten of them.
  rows = planted_rows(48, 40, 1.0, 7)
  learned =
    fit(columns_of(rows, 40), 48, Settings { ..usual, threads: 2, rounds: 200, penalty: 0.0 })
  for extract, row in rows {
    for each in row {
      actual = learned.scales[each.assay]?.score(each.value) else panic("it has a scale")
      expect learned.score(extract, each.assay) is some(estimate)
        and (estimate - actual).abs() < 0.05
    }
  }
}

test "nothing is learned about an extract or an assay that has no scores" {
  rows: List<List<Measurement>> = [
    [Measurement { assay: 0, value: 1.0 }],
    [Measurement { assay: 0, value: 2.0 }, Measurement { assay: 1, value: 5.0 }],
    [Measurement { assay: 1, value: 5.0 }],
    [],
  ]

  learned = fit(columns_of(rows, 3), 4, Settings { ..usual, threads: each(1, 8) })
  expect learned.extracts.map(found => found is not none) == [true, true, false, false]
  expect learned.assays.map(found => found is not none) == [true, false, false]
}

test "one thread learns exactly what the plain version does" (seed: u64, count: FactorCount) {
  expect_plain_fit(planted_rows(70, 5, 0.4, seed), count, seed)
}

test "one thread learns what the plain version does, with too many extracts for narrow offsets" {
  expect_plain_fit(planted_rows(18_000, 5, 0.5, 1), 16, 1)
}

test "one thread matches the plain version on either side of the length that slows a column" {
  expect_plain_fit(planted_rows(each(1024, 1025), 5, 1.0, 1), 3, 1)
}

fn expect_plain_fit(rows: [List<Measurement>], count: FactorCount, seed: u64) {
  settings = Settings { threads: 1, factors: count, rounds: 3, penalty: 0.05, seed }
  learned = fit(columns_of(rows, 5), rows.size, settings)
  expected = plain.fit(rows, 5, plain.Settings { factors: count, rounds: 3, penalty: 0.05, seed })
  expect learned.extracts == expected.extracts and learned.assays == expected.assays
  expect learned.scales.map(each => each?.value(1.0))
    == expected.scales.map(each => each?.value(1.0))
}

test "an empty table has an empty model" {
  groups = Groups { extracts: [], assays: [], count: 0 }
  expect fit([], 0, usual) == Model { scales: [], groups, extracts: [], assays: [] }
}

// Tracks where each column is, and fails the test if one turns up anywhere else.
type Place = mailbox(Int) | hand(Int)

type Ledger {
  places: Map<Size, Place> = Map(),
  visits: Map<Size, List<Int>> = Map(),
  hand_sizes: Set<Size> = Set(),
}

locked port Audit = Ledger { sent, collected, visits_of, largest_hand }

fn Ledger.sent(edit self, assay: Size, thread: Int, visited: [Thread]) {
  if @places.get(assay) is :mailbox(_) { panic("a column was sent while it was in a mailbox") }
  @places[assay] = :mailbox(thread)

  // The record that the column carries is the end of its real history.
  if @visits_of(assay).last_items(visited.size) != visited.map(each => Int(each)) {
    panic("a column's record of its visits is wrong")
  }
}

fn Ledger.collected(edit self, assays: [Size], thread: Int) {
  @hand_sizes.add(assays.size)
  for assay in assays {
    if @places.get(assay) != :mailbox(thread) { panic("a column came from nowhere") }
    @places[assay] = :hand(thread)
    @visits.get_or_insert(assay, []).push(thread)
  }
}

fn Ledger.largest_hand(self) -> Size { @hand_sizes.keys().max() else 0 }

fn Ledger.visits_of(self, assay: Size) -> List<Int> { @visits.get(assay) else [] }

// Wraps the real mailboxes.
type AuditedMail {}

AuditedMail is Mail {
  fn deliver(self, thread: Int, take columns: List<Column>) -> Size {
    for each in columns { Audit.sent(each.assay, thread, each.route.visited()) }
    Mail.deliver(thread, columns)
  }

  fn collect(self, thread: Int, most: Size) -> List<Column> {
    columns = Mail.collect(thread, most)
    Audit.collected(columns.map(each => each.assay), thread)
    columns
  }

  forward queue_length
}

// Runs three rounds under each simulated schedule, and checks where every column went.
fn audit_fit(rows: [List<Measurement>], assay_count: Size, threads: ThreadCount, seed: u64) {
  columns = columns_of(rows, assay_count)
  simulate(only: [], () => {
    var mailboxes = mail.open_mailboxes(threads)
    learned = with Mail = edit mailboxes {
      with Mail = AuditedMail {} {
        run_threads(columns, rows.size, Settings { ..usual, threads, rounds: 3, seed })
      }
    }

    mail.close_mailboxes(mailboxes)
    expect learned.assays.map(found => found is not none)
      == learned.scales.map(each => each?.has_scores() == true)
  })

  var rng = random.new(seed)
  scales = scale.of_assays(columns)
  shards = shards_of<u16>(rows, assay_count, threads, edit rng)
  for assay in 0..assay_count {
    relevant = List.filled_by(threads, thread => thread).filter(thread => {
      scales[assay]?.has_scores() == true
        and shards[thread].extracts.any(extract => rows[extract].any(each => each.assay == assay))
    })

    visits = Audit.visits_of(assay)
    expect visits.size == 3 * relevant.size
    for round in 0..3 {
      expect visits[round * relevant.size..(round + 1) * relevant.size].sorted() == relevant
    }
  }
}

type FewThreads = Int where 1 <= it <= 4

test "however threads are scheduled, each round takes a column once to each thread that needs it" (
  seed: u64,
  threads: FewThreads,
) with Audit = Ledger {} {
  audit_fit(planted_rows(6, 4, 0.5, seed), 4, threads, seed)
}

test "a column visits each of its threads once a round, even if a hand overfills the lanes" (
  seed: u64,
  threads: FewThreads,
) with Audit = Ledger {} {
  // Some columns need one thread or none, and others have several batches on each.
  var rng = random.new(seed)
  rows = planted_rows(36, 64, 1.0, seed)
    .map(row => row.filter(each => rng.chance([0.05, 0.3, 0.5, 1.0][each.assay % 4])))
  audit_fit(rows, 64, threads, seed)
  expect Audit.largest_hand() > descent.lane_count
}

test "a thread that's held up doesn't stop the threads that share no column with it" {
  settings = Settings { ..usual, threads: 2, rounds: 5 }
  batch = descent.Batch<u16> { offsets: [32, 4, 8, 12, 16, 20, 24, 28], scores: [1.0; 8] }
  (one_cell, no_cells) = (shard.Portion { batches: [batch], last_size: 1 }, shard.Portion<u16> {})
  shards = [
    Shard { extracts: [0], portions: [one_cell, no_cells] },
    Shard { extracts: [1], portions: [no_cells, one_cell] },
  ]
  var mailboxes = mail.open_mailboxes(2), sender = mail.Sender.new(2)
  with Mail = edit mailboxes {
    for assay in 0..2 {
      route = Route.through([assay == 0, assay == 1]) else panic("one thread is relevant")
      sender.forward([Column.new(assay, route, [F32(0.1); 16], 1.0)])
    }

    // Thread 1 runs all of its rounds before thread 0 has begun. With a barrier it would hang.
    for thread in [1, 0] {
      expect work(thread, shards[thread], settings).assays.map(found => found.0) == [thread]
    }
  }

  mail.close_mailboxes(mailboxes)
}
