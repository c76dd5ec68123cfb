import ../share/chance { Chance }
import ../share/fault_tree { Step, a, all_of, any_of, b, built_from, c, is_stopped_by, leaf }

// A is 10%, B is 20% and C is 50%.
const simple: Probabilities = [0.1, 0.2, 0.5, 0.0, 0.0, 0.0, 0.0, 0.0, 0.0, 0.0]

pub fn is_close(found: F64, expected: F64) -> Bool { (found - expected).abs() <= expected * 1e-12 }

expect is_close(of(all_of([a, b]), simple), 0.02)
expect is_close(of(any_of([a, b]), simple), 0.28)

test "a failure that appears in several branches counts as one event" {
  expect is_close(of(all_of([a, a]), simple), 0.1)
  expect is_close(of(any_of([a, a]), simple), 0.1)

  // It's 10% + 90% × 20% × 50%. Multiplying the branches would give 28% × 55%, which is 15.4%.
  expect is_close(of(all_of([:gate(any_of([a, b])), :gate(any_of([a, c]))]), simple), 0.19)
}

test "the rarest failures keep their digits" {
  all_ten = List.filled_by(max_failures, i => leaf(i))
  expect is_close(of(all_of(all_ten), [1e-9; max_failures]), 1e-90)
  expect is_close(of(any_of(all_ten), [1e-9; max_failures]), 1e-8 - 45e-18)
}

// The slow model goes through all 1,024 ways that a storm could go, and adds up the bad ones.
pub fn by_listing_outcomes(top: Gate, probabilities: [F64]) -> F64 {
  var total = 0.0
  for outcome in 0..1024 {
    has_failed = List.filled_by(10, i => outcome / 2.pow(i) % 2 == 1)
    var weight = 1.0
    for i, p in probabilities {
      weight *= if has_failed[i] { p } else { 1.0 - p }
    }

    if is_stopped_by(top, has_failed) { total += weight }
  }

  total
}

fn probabilities_of(chances: [Chance; max_failures]) -> Probabilities {
  var probabilities: Probabilities = [0.0; max_failures]
  for i, drawn in chances { probabilities[i] = chance.probability(drawn) }
  probabilities
}

test "the risk agrees with listing every outcome" (
  steps: List<Step>,
  chances: [Chance; max_failures],
) {
  (top, probabilities) = (built_from(steps), probabilities_of(chances))
  expect is_close(of(top, probabilities), by_listing_outcomes(top, probabilities))
}

// The page can't write a risk of 0 as "1 in" anything.
test "the risk is never 0, and a likelier failure never lowers it" (
  steps: List<Step>,
  chances: [Chance; max_failures],
  slot: Slot,
  other: Chance,
) {
  var worse = copy chances
  worse[slot] = max(chances[slot], other)
  top = built_from(steps)
  (before, after) = (of(top, probabilities_of(chances)), of(top, probabilities_of(worse)))
  expect before > 0.0
  expect before <= after or is_close(after, before)
}

test "many risks at once are the same as one at a time" (
  steps: List<Step>,
  chances: [Chance; max_failures],
) {
  (top, cases) = (built_from(steps), [probabilities_of(chances), simple])
  expect of_each(top, cases) == cases.map(it => of(top, it))
}
