// Turns a tree and its panel's estimates into the overall risk, and finds the disagreements that
// move it most.
part proofs/analysis

import ../share/chance { Chance }
import ../share/fault_tree { Combination, Failure, FaultTree, Slot, max_failures }
import ./risk { Probabilities }

// A chance of one failure. It may be an engineer's estimate, a measure's chance after the work, or
// a median that fills a gap.
pub data FailureChance { slot: Slot, chance: Chance }

pub data Spread { lowest: Chance, median: Chance, highest: Chance }

// A disagreement: the overall risk with one failure at its lowest estimate and then at its highest,
// while the others stay at their medians.
pub data Swing { key slot: Slot, low: F64, high: F64 }

// Rounding can make one of two equal swings the larger, though by far less than this allows for.
fn Swing.is_larger_than(self, other: Swing) -> Bool {
  @high - @low > other.high - other.low + 1e-13 * other.high
}

// `swings` has the largest first, and `gate_risks` is by the gate's id.
pub data Answer {
  risk: F64,
  medians: Probabilities,
  swings: List<Swing>,
  gate_risks: Map<Int, F64>,
}

pub spec fn chances_of(estimates: [FailureChance], slot: Int) -> [Chance] {
  estimates.filter(it => it.slot == slot).map(it => it.chance)
}

// Whether these are the lowest, the median and the highest of the chances.
pub spec fn Spread.describes(self, chances: [Chance]) -> Bool {
  chances.has(@lowest)
    and chances.has(@highest)
    and chances.all(it => @lowest <= it <= @highest)
    and @median == chance.middle_of(chances)
}

// Whether each failure has the median of its own estimates, and a slot with no failure has 0.
pub spec fn are_medians(
  medians: Probabilities,
  tree: FaultTree,
  estimates: [FailureChance],
) -> Bool {
  every slot in 0..max_failures {
    chances = chances_of(estimates, slot)
    if tree.failures.any(failure => failure.slot == slot) {
      not chances.is_empty()
        and identical(medians[slot], chance.probability(chance.middle_of(chances)))
    } else {
      identical(medians[slot], 0.0)
    }
  }
}

// Whether each failure has a chance that's given for it, and a slot with no failure has 0.
spec fn are_as_given(own: Probabilities, failures: [Failure], given: [FailureChance]) -> Bool {
  every slot in 0..max_failures {
    if failures.any(failure => failure.slot == slot) {
      any it in given {
        it.slot == slot and identical(own[slot], chance.probability(it.chance))
      }
    } else {
      identical(own[slot], 0.0)
    }
  }
}

// Whether these are the risks with this failure at its lowest chance and at its highest.
spec fn Swing.spans(self, tree: FaultTree, medians: Probabilities, chances: [Chance]) -> Bool {
  (some(lowest), some(highest)) = (chances.min(), chances.max()) else return false
  var (at_lowest, at_highest) = (medians, medians)
  at_lowest[@slot] = chance.probability(lowest)
  at_highest[@slot] = chance.probability(highest)
  risk.is_risk_of(@low, tree.top, at_lowest) and risk.is_risk_of(@high, tree.top, at_highest)
}

// No swing is larger than one that's listed before it, beyond rounding.
pub spec fn is_largest_first(swings: [Swing]) -> Bool {
  every i, first in swings {
    every j, later in swings { j <= i or later.may_follow(first) }
  }
}

spec fn Swing.may_follow(self, first: Swing) -> Bool {
  @high - @low <= first.high - first.low + 1e-13 * first.high
}

// Returns none if the failure has too few estimates.
pub fn spread(estimates: [FailureChance], slot: Slot, quorum: Int) -> Spread? {
  require quorum >= 1
  claim (result is none) == (estimates.count(it => it.slot == slot) < quorum)
  claim if result is some(found) { found.describes(chances_of(estimates, slot)) }

  chances = estimates.filter(it => it.slot == slot).map(it => it.chance)
  if chances.size < quorum { return none }
  Spread { lowest: try chances.min(), median: chance.median(chances), highest: try chances.max() }
}

// Each failure's median. Every overall figure starts from these.
pub fn medians_of(tree: FaultTree, estimates: [FailureChance], quorum: Int) -> Probabilities? {
  require quorum >= 1
  claim (result is not none)
    == (every failure in tree.failures { estimates.count(it => it.slot == failure.slot) >= quorum })
  claim if result is some(medians) {
    risk.are_probabilities(medians) and are_medians(medians, tree, estimates)
  }

  var medians: Probabilities = [0.0; max_failures]
  for failure in tree.failures {
    medians[failure.slot] = chance.probability((try spread(estimates, failure.slot, quorum)).median)
  }

  medians
}

pub fn answer(tree: FaultTree, estimates: [FailureChance], quorum: Int) -> Answer? {
  require quorum >= 1

  // There's a final figure exactly when every failure has enough estimates.
  claim (result is not none)
    == (every failure in tree.failures { estimates.count(it => it.slot == failure.slot) >= quorum })

  // It comes from each failure's own median.
  claim if result is some(found) {
    are_medians(found.medians, tree, estimates)
      and risk.is_risk_of(found.risk, tree.top, found.medians)
  }

  // Each failure has one swing, from its lowest estimate to its highest, and the largest is first.
  claim if result is some(found) {
    is_permutation(found.swings.map(it => it.slot), tree.failures.map(it => it.slot))
      and is_largest_first(found.swings)
  }

  claim if result is some(found) {
    every it in found.swings {
      it.spans(tree, found.medians, chances_of(estimates, it.slot))
    }
  }

  medians = try medians_of(tree, estimates, quorum)
  swings = tree.failures.map(failure => {
    range = spread(estimates, failure.slot, quorum) else panic("it has a median")
    swing(tree, medians, failure.slot, range)
  })

  Answer {
    risk: risk.of(tree.top, medians),
    medians,
    swings: ranked(swings),
    gate_risks: Map.of(tree.top.gates(), gate => (gate.id, risk.of(gate, medians))),
  }
}

fn swing(tree: FaultTree, medians: Probabilities, slot: Slot, range: Spread) -> Swing {
  proved require risk.are_probabilities(medians)

  var (at_lowest, at_highest) = (medians, medians)
  at_lowest[slot] = chance.probability(range.lowest)
  at_highest[slot] = chance.probability(range.highest)
  Swing { slot, low: risk.of(tree.top, at_lowest), high: risk.of(tree.top, at_highest) }
}

// The overall risk from the medians, and what it would be if one failure never happened.
pub data Saving { slot: Slot, risk_with: F64, risk_without: F64 }

// Each failure's saving, with the largest first.
pub fn savings(tree: FaultTree, medians: Probabilities) -> List<Saving> {
  proved require risk.are_probabilities(medians)

  // They tie as disagreements do, so each is ranked as if it were one between 0 and its median.
  whole = risk.of(tree.top, medians)
  in_order = ranked(tree.failures.map(failure => {
    var without = medians
    without[failure.slot] = 0.0
    Swing { slot: failure.slot, low: risk.of(tree.top, without), high: whole }
  }))

  in_order.map(it => Saving { slot: it.slot, risk_with: whole, risk_without: it.low })
}

// Those that are equal stay in the order of their letters. A sort would leave that to the rounding.
fn ranked(swings: [Swing]) -> List<Swing> {
  proved require every it in swings { it.is_in_range() }
  claim is_permutation(result, swings) and is_largest_first(result)

  var in_order = List<Swing>()
  for at, next in swings {
    invariant is_permutation(in_order, swings[..at]) and is_largest_first(in_order)
    invariant every it in in_order { it.is_in_range() }

    position = in_order.find_where(other => next.is_larger_than(other)) else in_order.size
    proof keeps_order(in_order, position, next)
    in_order.insert(position, next)
  }

  in_order
}

// The chance that all of these failures happen, whatever the others do.
pub fn Answer.chance_of(self, combination: Combination) -> F64 {
  var product = 1.0
  for slot in 0..max_failures {
    if combination.has(slot) { product *= @medians[slot] }
  }

  product
}

// The overall risk from one engineer's estimates alone, or none if they left a failure out.
pub fn own_risk(tree: FaultTree, given: [FailureChance]) -> F64? {
  claim (result is not none) == (every failure in tree.failures {
    any it in given { it.slot == failure.slot }
  })

  claim if result is some(found) {
    any own: Probabilities {
      risk.are_probabilities(own)
        and found == risk.of(tree.top, own)
        and are_as_given(own, tree.failures, given)
    }
  }

  risk.of(tree.top, try own_probabilities(tree, given))
}

// One engineer's chances by slot, or none if they left a failure out.
pub fn own_probabilities(tree: FaultTree, given: [FailureChance]) -> Probabilities? {
  claim (result is not none) == (every failure in tree.failures {
    any it in given { it.slot == failure.slot }
  })

  claim if result is some(own) {
    risk.are_probabilities(own) and are_as_given(own, tree.failures, given)
  }

  var probabilities: Probabilities = [0.0; max_failures]
  for at, failure in tree.failures {
    invariant are_as_given(probabilities, tree.failures[..at], given)

    found = try given.first_where(it => it.slot == failure.slot)
    probabilities[failure.slot] = chance.probability(found.chance)
  }

  probabilities
}
