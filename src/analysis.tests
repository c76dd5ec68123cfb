import ../share/chance { WrittenChance }
import ../share/fault_tree {
  Gate, Node, Step, a, all_of, any_of, b, built_from, c, is_stopped_by, leaf, tree_under,
}
import ./risk { by_listing_outcomes, is_close }

fn estimates_of(slot: Slot, written: [WrittenChance]) -> List<FailureChance> {
  written.map(it => FailureChance { slot, chance: chance.of(it) })
}

// The medians are 2%, 10% and 0.1%. The estimates of C are furthest apart by ratio, and those of B
// by difference, but A can stop the barrier alone.
fn sample_estimates() -> List<FailureChance> {
  estimates_of(0, ["4%", "1%", "2%"])
    + estimates_of(1, ["10%", "5%", "50%"])
    + estimates_of(2, ["0.001%", "10%", "0.1%"])
}

fn a_or_both() -> FaultTree { tree_under(any_of([a, :gate(all_of([b, c]))])) }

test "the overall risk comes from the medians" {
  found = answer(a_or_both(), sample_estimates(), 3) else panic("blocked")
  expect is_close(found.risk, 0.02 + 0.98 * 0.1 * 0.001)
  expect is_close(found.chance_of(Combination {}.plus(1).plus(2)), 0.0001)
}

test "disagreements are ranked by how far they move the answer, and not by how wide they are" {
  swings = answer(a_or_both(), sample_estimates(), 3)?.swings else panic("blocked")
  expect swings.map(it => it.slot) == [0, 2, 1]
  expect is_close(swings[0].low, 0.01 + 0.99 * 0.0001)
  expect is_close(swings[0].high, 0.04 + 0.96 * 0.0001)
  expect is_close(swings[1].high, 0.02 + 0.98 * 0.01)
}

test "a disagreement about a failure that can't matter moves nothing" {
  absorbed = tree_under(any_of([a, c, :gate(all_of([a, b]))]))
  swings = answer(absorbed, sample_estimates(), 3)?.swings else panic("blocked")
  expect swings[2].slot == 1 and swings[2].low == swings[2].high
}

test "a disagreement moves nothing if a certain failure stands in for it" {
  tree = tree_under(all_of([:gate(any_of([a, b])), c]))
  given = estimates_of(0, ["100%", "100%"])
    + estimates_of(1, ["1%", "10%"])
    + estimates_of(2, ["1%", "1%"])
  swings = answer(tree, given, 2)?.swings else panic("blocked")
  expect swings.all(it => it.low == 0.01 and it.high == 0.01)
}

test "disagreements that move the answer equally are listed by letter" {
  pumps = List.filled_by(each(3, 10), slot => leaf(slot))
  tree = tree_under(if each(true, false) { any_of(pumps) } else { all_of(pumps) })
  given = tree.failures.flat_map(it => estimates_of(it.slot, ["0.1%", "1%", "2%"]))
  swings = answer(tree, given, 3)?.swings else panic("blocked")
  expect swings.map(it => it.slot) == tree.failures.map(it => it.slot)
}

test "a disagreement that's only just larger still comes first" {
  given = estimates_of(0, ["1%", "2%", "3%"]) + estimates_of(1, ["1%", "2%", "3.00000001%"])
  swings = answer(tree_under(any_of([a, b])), given, 3)?.swings else panic("blocked")
  expect swings.map(it => it.slot) == [1, 0]
}

test "a disagreement between rare chances is ranked beside a likely failure" {
  tree = tree_under(any_of([a, b, c]))
  given = estimates_of(0, ["50%", "50%"])
    + estimates_of(1, ["1e-9", "2e-9"])
    + estimates_of(2, ["1e-9", "3e-9"])
  expect answer(tree, given, 2)?.swings.map(it => it.slot) == some([2, 1, 0])
}

// Chances in whole tenths often tie, and let the model work in whole numbers, with no rounding.
type Tenths = Int where 1 <= it <= 10

// The risk in parts of ten to the tenth power, by listing every outcome.
fn exact_risk(top: Gate, tenths: [Int]) -> Int {
  var total = 0
  for outcome in 0..1024 {
    has_failed = List.filled_by(10, i => outcome / 2.pow(i) % 2 == 1)
    var weight = 1
    for i, part in tenths {
      weight *= if has_failed[i] { part } else { 10 - part }
    }

    if weight > 0 and is_stopped_by(top, has_failed) { total += weight }
  }

  total
}

fn expect_exact_ranking(top: Gate, estimates: [[Tenths; 3]]) {
  tree = tree_under(top)
  in_order = estimates.map(three => three.sorted())
  medians = in_order.map(three => Int(three[1]))
  given = tree.failures.flat_map(failure => {
    estimates_of(failure.slot, estimates[failure.slot].map(tenths => "{tenths} in 10"))
  })

  expected = tree.failures
    .map(failure => {
      var (low, high) = (copy medians, copy medians)
      low[failure.slot] = in_order[failure.slot][0]
      high[failure.slot] = in_order[failure.slot][2]
      (failure.slot, exact_risk(top, low), exact_risk(top, high))
    })
    .sorted_by(((slot, low, high)) => (low - high, slot))

  found = answer(tree, given, 3) else panic("blocked")
  expect is_close(found.risk, F64(exact_risk(top, medians)) / 1e10)
  expect found.swings.map(it => it.slot) == expected.map(it => it.0)
  for i, (_, low, high) in expected {
    swing = found.swings[i]
    expect is_close(swing.low, F64(low) / 1e10) and is_close(swing.high, F64(high) / 1e10)
    expect (swing.high > swing.low) == (high > low)  // The page draws a bar for just these.
  }
}

test "the ranking agrees with exact arithmetic" (steps: List<Step>, estimates: [[Tenths; 3]; 10]) {
  set_time_limit(2m)
  expect_exact_ranking(built_from(steps), estimates)
}

test "the ranking of ten failures that share two sets of estimates agrees with exact arithmetic" (
  one: [Tenths; 3],
  other: [Tenths; 3],
) {
  set_time_limit(2m)
  pairs = List.filled_by(5, i => Node.gate(any_of([leaf(2 * i), leaf(2 * i + 1)])))
  top = any_of([:gate(all_of(pairs)), :gate(all_of([a, leaf(9)]))])
  expect_exact_ranking(top, List.filled_by(10, slot => if slot % 3 == 0 { one } else { other }))
}

type Digit = Int where 1 <= it <= 9

// The chances are such as 1 in 3 and 1 in 70 million, which no number of decimals gives exactly.
test "a target is met by a risk that equals it, and missed by one that's just over" (
  steps: List<Step>,
  estimates: [[Digit; 2]; 10],
) {
  set_time_limit(2m)
  (tree, scale) = (tree_under(built_from(steps)), each(1, 10_000, 100_000_000))
  given = tree.failures.flat_map(failure => {
    estimates_of(failure.slot, estimates[failure.slot].map(it => "1 in {it * scale}"))
  })

  found = answer(tree, given, 2) else panic("blocked")
  medians = estimates.map(two => 0.5 / F64(two[0] * scale) + 0.5 / F64(two[1] * scale))
  exact = by_listing_outcomes(tree.top, medians)

  // There's no target below 1 in a billion.
  if chance.read("{exact}") is some(equal) { expect chance.is_within(found.risk, equal) }
  if chance.read("{exact * 0.9999}") is some(lower) {
    expect not chance.is_within(found.risk, lower)
  }
}

test "one missing estimate blocks the answer" {
  var given = sample_estimates()
  _ = given.remove(each(0..9))
  expect answer(a_or_both(), given, 3) is none
  expect answer(a_or_both(), given, 2) is not none
}

test "an engineer has a figure of their own only if they estimated everything" {
  own = estimates_of(2, ["50%"]) + estimates_of(0, ["10%"]) + estimates_of(1, ["20%"])
  expect is_close(own_risk(a_or_both(), own) else 0.0, 0.19)
  expect own_risk(a_or_both(), own[1..]) is none
}
