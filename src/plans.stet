// What a set of measures costs and does, and the cheapest set that meets a target.
import ../share/chance { Chance }
import ../share/fault_tree { Gate, max_failures }
import ../share/measure { Cost, max_measures }
import ./analysis { FailureChance }
import ./risk { Probabilities }

// A measure, with its chances read.
pub data Candidate { cost: Cost, chances: List<FailureChance> }

spec fn Candidate.gives(self, slot: Int, probability: F64) -> Bool {
  any it in @chances {
    it.slot == slot and chance.probability(it.chance) == probability
  }
}

spec fn Candidate.is_reached_in(self, probabilities: Probabilities) -> Bool {
  every it in @chances { probabilities[it.slot] <= chance.probability(it.chance) }
}

// A set of measures, with a bit for each place in their list.
pub data Choice { bits: u16 = 0 } where bits < 1 << max_measures

pub fn Choice.has(self, place: Int) -> Bool { (@bits >> place) & 1 == 1 }

pub fn Choice.plus(self, place: Int) -> Choice {
  require 0 <= place < max_measures

  // The code and the claims both ask `has`, so this is what shows that every set is a Choice.
  claim every other in 0..max_measures { result.has(other) == (other == place or @has(other)) }

  Choice { bits: @bits | (u16(1) << place) }
}

// Whether it's a set of the first `count` measures.
pub spec fn Choice.is_among(self, count: Int) -> Bool {
  every place in 0..max_measures { place < count or not @has(place) }
}

// Whether the earliest measure that only one of the two has is in this one.
fn Choice.comes_before(self, other: Choice) -> Bool {
  for place in 0..max_measures {
    if @has(place) != other.has(place) { return @has(place) }
  }

  false
}

pub fn cost_of(candidates: [Candidate], choice: Choice) -> Int {
  proved require candidates.size <= max_measures
  claim result == range_list(0, candidates.size)
    .sum(place => if choice.has(place) { Int(candidates[place].cost) } else { 0 })

  var total = 0
  for place, candidate in candidates {
    if choice.has(place) { total += candidate.cost }
  }

  total
}

// Each failure takes the lowest of its chance before and those that the set gives it.
pub fn lowered(before: Probabilities, candidates: [Candidate], choice: Choice) -> Probabilities {
  proved require risk.are_probabilities(before), candidates.size <= max_measures
  claim risk.are_probabilities(result)
  claim every slot in 0..max_failures { result[slot] <= before[slot] }
  claim every place, candidate in candidates {
    if choice.has(place) { candidate.is_reached_in(result) }
  }

  // No chance ends up lower than anyone said, as it would if two measures multiplied.
  claim every slot in 0..max_failures {
    result[slot] == before[slot] or any place, candidate in candidates {
      choice.has(place) and candidate.gives(slot, result[slot])
    }
  }

  var after = before
  for place, candidate in candidates {
    if choice.has(place) { after = candidate.applied_to(after) }
  }

  after
}

fn Candidate.applied_to(self, before: Probabilities) -> Probabilities {
  proved require risk.are_probabilities(before)
  claim risk.are_probabilities(result) and @is_reached_in(result)
  claim every slot in 0..max_failures {
    result[slot] <= before[slot] and (result[slot] == before[slot] or @gives(slot, result[slot]))
  }

  var after = before
  for it in @chances {
    after[it.slot] = min(after[it.slot], chance.probability(it.chance))
  }

  after
}

// Whether the set meets the target and no cheaper one does, or else there's none and no set does.
pub spec fn is_cheapest(
  found: Choice?,
  top: Gate,
  medians: Probabilities,
  candidates: [Candidate],
  target: Chance,
) -> Bool {
  require risk.are_probabilities(medians), candidates.size <= max_measures

  every other: Choice {
    meets = chance.is_within(risk.of(top, lowered(medians, candidates, other)), target)
    if found == other {
      meets and other.is_among(candidates.size)
    } else if meets and other.is_among(candidates.size) {
      found is some(plan) and cost_of(candidates, plan) <= cost_of(candidates, other)
    } else {
      true
    }
  }
}

// The gains don't add up, but twelve measures have only 4,096 sets, so this tries them all.
pub fn cheapest(
  top: Gate,
  medians: Probabilities,
  candidates: [Candidate],
  target: Chance,
) -> Choice? {
  proved require risk.are_probabilities(medians), candidates.size <= max_measures
  claim is_cheapest(result, top, medians, candidates, target)

  choices = List.filled_by(1 << candidates.size, bits => Choice { bits: u16(bits) })
  risks = risk.of_each(top, choices.map(it => lowered(medians, candidates, it)))
  offers =
    choices.map(it => Offer { choice: it, cost: cost_of(candidates, it), risk: risks[it.bits] })

  // Each offer is a set's, and each set has its offer.
  prove every it: Choice { it.is_among(candidates.size) == (it.bits < choices.size) } by {
    cases candidates.size
  }

  prove every it in offers {
    it.choice.is_among(candidates.size)
      and it.cost == cost_of(candidates, it.choice)
      and identical(it.risk, risk.of(top, lowered(medians, candidates, it.choice)))
  }

  prove every it: Choice {
    if it.is_among(candidates.size) { offers[it.bits].choice == it }
  }

  best_of(offers.filter(it => chance.is_within(it.risk, target)))?.choice
}

data Offer { choice: Choice, cost: Int, risk: F64 }

// Each risk is compared with the safest's, since being within a billionth isn't transitive.
fn best_of(offers: [Offer]) -> Offer? {
  claim (result is none) == offers.is_empty()
  claim if result is some(found) {
    (any it in offers { identical(it, found) }) and every it in offers { found.cost <= it.cost }
  }

  lowest_cost = (try offers.min_by(it => it.cost)).cost
  cheap = offers.filter(it => it.cost == lowest_cost)
  safest = try cheap.min_by(it => it.risk.ordered_bits())
  var best = safest
  for it in cheap {
    if it.risk <= safest.risk * (1.0 + 1e-9) and it.choice.comes_before(best.choice) { best = it }
  }

  best
}
