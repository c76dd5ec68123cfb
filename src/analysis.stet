// Turns a tree and its panel's estimates into the overall risk, and finds the disagreements that
// move it most.
import ../share/chance { Chance }
import ../share/fault_tree { Combination, FaultTree, Slot, max_failures }
import ./risk { Probabilities }

// One engineer's estimate of one failure.
pub data Vote { slot: Slot, chance: Chance }

pub data Spread { lowest: Chance, median: Chance, highest: Chance }

// The overall risk with one failure at its lowest estimate and then at its highest, while the
// others stay at their medians.
pub data Swing { key slot: Slot, low: F64, high: F64 }

// `swings` has the largest first, and `gate_risks` is by the gate's id.
pub data Answer {
  risk: F64,
  medians: Probabilities,
  swings: List<Swing>,
  gate_risks: Map<Int, F64>,
}

pub spec fn chances_of(votes: [Vote], slot: Int) -> [Chance] {
  votes.filter(vote => vote.slot == slot).map(vote => vote.chance)
}

// Whether these are the lowest, the median and the highest of the chances.
pub spec fn Spread.describes(self, chances: [Chance]) -> Bool {
  chances.has(@lowest)
    and chances.has(@highest)
    and chances.all(it => @lowest <= it <= @highest)
    and @median == chance.middle_of(chances)
}

// Whether each failure has the median of its own votes, and a slot with no failure has 0.
pub spec fn are_medians(medians: Probabilities, tree: FaultTree, votes: [Vote]) -> Bool {
  every slot in 0..max_failures {
    chances = chances_of(votes, slot)
    if tree.failures.any(failure => failure.slot == slot) {
      not chances.is_empty()
        and identical(medians[slot], chance.probability(chance.middle_of(chances)))
    } else {
      identical(medians[slot], 0.0)
    }
  }
}

// Returns none if the failure has too few estimates.
pub fn spread(votes: [Vote], slot: Slot, quorum: Int) -> Spread? {
  require quorum >= 1
  claim (result is none) == (votes.count(vote => vote.slot == slot) < quorum)
  claim if result is some(found) { found.describes(chances_of(votes, slot)) }

  chances = votes.filter(vote => vote.slot == slot).map(vote => vote.chance)
  if chances.size < quorum { return none }
  Spread { lowest: try chances.min(), median: chance.median(chances), highest: try chances.max() }
}

// Each failure's median. Every overall figure starts from these.
pub fn medians_of(tree: FaultTree, votes: [Vote], quorum: Int) -> Probabilities? {
  require quorum >= 1
  claim (result is not none)
    == (every failure in tree.failures { votes.count(vote => vote.slot == failure.slot) >= quorum })
  claim if result is some(medians) {
    risk.are_probabilities(medians) and are_medians(medians, tree, votes)
  }

  var medians: Probabilities = [0.0; max_failures]
  for failure in tree.failures {
    medians[failure.slot] = chance.probability((try spread(votes, failure.slot, quorum)).median)
  }

  medians
}

pub fn answer(tree: FaultTree, votes: [Vote], quorum: Int) -> Answer? {
  require quorum >= 1

  // There's a final figure exactly when every failure has enough estimates.
  claim (result is not none)
    == (every failure in tree.failures { votes.count(vote => vote.slot == failure.slot) >= quorum })

  // It comes from each failure's own median.
  claim if result is some(found) {
    are_medians(found.medians, tree, votes) and risk.is_risk_of(found.risk, tree.top, found.medians)
  }

  medians = try medians_of(tree, votes, quorum)
  swings = tree.failures.filter_map(failure => {
    spread(votes, failure.slot, quorum).map(found => swing(tree, medians, failure.slot, found))
  })

  Answer {
    risk: risk.of(tree.top, medians),
    medians,
    swings: swings.sorted_by(it => (it.low - it.high).ordered_bits()),
    gate_risks: Map.of(tree.top.gates(), gate => (gate.id, risk.of(gate, medians))),
  }
}

fn swing(tree: FaultTree, medians: Probabilities, slot: Slot, estimates: Spread) -> Swing {
  proved require risk.are_probabilities(medians)

  var (at_lowest, at_highest) = (medians, medians)
  at_lowest[slot] = chance.probability(estimates.lowest)
  at_highest[slot] = chance.probability(estimates.highest)
  Swing { slot, low: risk.of(tree.top, at_lowest), high: risk.of(tree.top, at_highest) }
}

// The chance that all of these failures happen, whatever the others do.
pub fn Answer.chance_of(self, combination: Combination) -> F64 {
  var product = 1.0
  for slot in 0..max_failures {
    if combination.has(slot) { product *= @medians[slot] }
  }

  product
}

// The overall risk from one engineer's estimates alone, or none if they left a failure out.
pub fn own_risk(tree: FaultTree, own_votes: [Vote]) -> F64? {
  var probabilities: Probabilities = [0.0; max_failures]
  for failure in tree.failures {
    vote = try own_votes.first_where(it => it.slot == failure.slot)
    probabilities[failure.slot] = chance.probability(vote.chance)
  }

  risk.of(tree.top, probabilities)
}
