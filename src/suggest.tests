import random
import ./factors { Factors }
import ./groups { Groups }
import ./helpers { columns_of, coverage_of, planted_rows }
import ./plain { Measurement }

// Small whole numbers, so that many scores tie. Some extracts and assays have no factors.
fn coarse_factors(count: Size, edit rng: random.Rng) -> List<Factors?> {
  List<Factors?>.filled_by(count, _ => {
    if rng.chance(0.1) { return none }
    var found = [F32(0); 16]
    found[rng.below(2)] = F32(rng.between(-9, 9))
    found
  })
}

fn plain_best(learned: Model, tested: [List<Measurement>], goals: [Goal?]) -> List<Suggestion> {
  var all = List<Suggestion>()
  for extract, row in tested {
    for assay in 0..learned.assays.size {
      if row.any(each => each.assay == assay) { continue }
      if learned.score(extract, assay) is some(score) and goals[assay] is some(goal) {
        all.push(Suggestion { extract, assay, score: F32(score), goal })
      }
    }
  }

  all.sort_with((a, b) => match (a.goal, b.goal) {
    (:highest, :highest) => a.score > b.score
    (:lowest, :lowest) => a.score < b.score
    (:highest, :lowest) => a.score + b.score > 0.0
    (:lowest, :highest) => a.score + b.score < 0.0
  })

  all
}

type ExtractCount = Int where 0 <= it <= 600

fn expect_plain_best(extract_count: Size, goals: [Goal?], count: Size, seed: u64) {
  assay_count = goals.size
  var rng = random.new(seed)
  tested = planted_rows(extract_count, assay_count, 0.4, seed)
  extracts = coarse_factors(extract_count, edit rng)
  assays = coarse_factors(assay_count, edit rng)
  groups = Groups {
    extracts: extracts.map(_ => u32(rng.chance(0.1))),
    assays: assays.map(_ => u32(rng.chance(0.1))),
    count: 2,
  }

  learned = Model { scales: [], groups, extracts, assays }
  covered = coverage_of(tested, assay_count, extract_count)
  expect best(learned, covered, goals, count)
    == plain_best(learned, tested, goals).first_items(count)
}

test "the search agrees with sorting every untested pair" (
  seed: u64,
  extract_count: ExtractCount,
  goal: Goal,
  count: Size,
) {
  expect_plain_best(extract_count, List<Goal?>.filled(4, goal), count, seed)
}

test "the search agrees with sorting when there are several chunks of assays" (
  seed: u64,
  goal: Goal,
  count: u8,
) {
  expect_plain_best(100, List<Goal?>.filled(2 * chunk_size + 3, goal), count, seed)
}

test "the search agrees with sorting when each assay has its own goal, or none" (
  seed: u64,
  count: u8,
) {
  var rng = random.new(~seed)
  choices: List<Goal?> = [:highest, :lowest, none]

  // With long runs, some chunks of assays have only one goal, or none at all.
  for run in [1, chunk_size + 1] {
    picks = List.filled_by(2 * chunk_size + 3, _ => choices[rng.below(3)])
    expect_plain_best(100, List.filled_by(picks.size, i => picks[i / run]), count, seed)
  }
}

test "a score that isn't a number is never suggested, and hides no other" {
  extracts: List<Factors?> = [[F32.nan(); 16], [F32(1); 16]]
  groups = Groups { extracts: [0, 0], assays: [0, 0], count: 1 }
  learned = Model { scales: [], groups, extracts, assays: [[F32.nan(); 16], [F32(0.5); 16]] }
  covered = coverage_of([], 2, 2)
  goal = each(Goal.all)
  expect best(learned, covered, [each(Goal.all), goal], 9)
    == [Suggestion { extract: 1, assay: 1, score: 8.0, goal }]
}
