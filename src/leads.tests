import ../share/chance { WrittenChance }
import ../share/fault_tree {
  Step, a, all_of, any_of, b, built_from, leaf, max_failures, tree_under,
}
import ./risk { by_listing_outcomes }

// Gives the failures these chances, from A onward.
pub fn by_slot(written: [WrittenChance]) -> Probabilities {
  var probabilities: Probabilities = [0.0; max_failures]
  for slot, it in written { probabilities[slot] = chance.probability(chance.of(it)) }
  probabilities
}

fn reaching(written: WrittenChance) -> Goal? { some(:reach(chance.of(written))) }

test "each chance to reach is lower than the last, and reads back as it's shown" {
  expect round_chances.first() == chance.of("100%")
  expect round_chances.last() == chance.of("1 in a billion")
  for at, it in round_chances {
    expect at == 0 or it < round_chances[at - 1]
    expect chance.read_typed(chance.one_in(it)) == it
  }
}

test "there's a chance to reach only if a target is missed" {
  (tree, medians) = (tree_under(all_of([a, b])), by_slot(["1 in 10", "1 in 20"]))
  expect of(tree, medians, chance.of("1 in 1,000")) == [
    Lead { slot: 0, share: 1.0, goal: reaching("1 in 50") },
    Lead { slot: 1, share: 1.0, goal: reaching("1 in 100") },
  ]
  target: Chance? = each(chance.of("1 in 200"), none)
  expect of(tree, medians, target).map(it => it.goal) == [none, none]
}

test "a failure may have to reach 1 in a billion, but no further" {
  found = of(tree_under(all_of([a, b])), by_slot(["50%", "100%"]), chance.of("1e-9"))
  expect found.map(it => it.goal) == [reaching("1 in a billion"), reaching("1 in 500 million")]
  hopeless = of(tree_under(any_of([a, b])), by_slot(["50%", "1e-9"]), chance.of("1.5e-9"))
  expect hopeless.all(it => it.goal == :not_enough_alone)
}

test "equal shares are listed by letter, whatever the rounding" {
  tree = tree_under(any_of(List.filled_by(max_failures, slot => leaf(slot))))
  found = of(tree, [each(1e-9, 0.01, 0.3); max_failures], none)
  expect found.map(it => it.slot) == tree.failures.map(it => it.slot)
}

test "a failure that can't matter has no share" {
  found =
    of(tree_under(any_of([b, :gate(all_of([a, b]))])), by_slot(["30%", "7%"]), chance.of("1%"))
  expect found[1] == Lead { slot: 0, share: 0.0, goal: :not_enough_alone }
}

type Percent = Int where 1 <= it <= 100

test "shares and goals agree with listing every outcome" (
  steps: List<Step>,
  percents: [Percent; max_failures],
  target_percent: Percent,
) {
  set_time_limit(2m)
  (top, medians) = (built_from(steps), by_slot(percents.map(it => "{it}%")))
  whole = by_listing_outcomes(top, medians)
  target = max(1e-9, whole * F64(target_percent) / 100.0)
  found = of(tree_under(top), medians, chance.of("{target}"))
  for at, lead in found {
    expect (lead.share - (1.0 - risk_with(top, medians, lead.slot, 0.0) / whole)).abs() < 1e-12
    expect at == 0 or lead.share <= found[at - 1].share + 1e-12

    limit = target * (1.0 + 1e-9) + 1.1e-14
    match lead.goal {
      none => expect whole <= limit
      some(:not_enough_alone) => expect risk_with(top, medians, lead.slot, 1e-9) > limit
      some(:reach(goal)) => {
        just_short = round_chances.last_where(it => it > goal) else panic("100% is no goal")
        expect risk_with(top, medians, lead.slot, chance.probability(goal)) <= limit
        expect risk_with(top, medians, lead.slot, chance.probability(just_short)) > limit
      }
    }
  }
}

fn risk_with(top: Gate, medians: Probabilities, slot: Slot, probability: F64) -> F64 {
  var probabilities = medians
  probabilities[slot] = probability
  by_listing_outcomes(top, probabilities)
}
