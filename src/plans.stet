// What a set of measures costs and does, and the cheapest set that meets a target.
import ../share/chance { Chance }
import ../share/fault_tree { Gate }
import ../share/measure { Cost, max_measures }
import ./analysis { Vote }
import ./risk { Probabilities }

// A measure, with its chances read.
pub data Candidate { cost: Cost, chances: List<Vote> }

// A set of measures, with a bit for each place in their list.
pub data Choice { bits: u16 = 0 } where bits < 1 << max_measures

pub fn Choice.has(self, place: Int) -> Bool { (@bits >> place) & 1 == 1 }

pub fn Choice.plus(self, place: Int) -> Choice { Choice { bits: @bits | (u16(1) << place) } }

// Whether the earliest measure that only one of the two has is in this one.
fn Choice.comes_before(self, other: Choice) -> Bool {
  for place in 0..max_measures {
    if @has(place) != other.has(place) { return @has(place) }
  }

  false
}

pub fn cost_of(candidates: [Candidate], choice: Choice) -> Int {
  var total = 0
  for place, candidate in candidates {
    if choice.has(place) { total += candidate.cost }
  }

  total
}

// Each failure takes the lowest of its chance before and those that the set gives it.
pub fn lowered(before: Probabilities, candidates: [Candidate], choice: Choice) -> Probabilities {
  var after = before
  for place, candidate in candidates {
    if not choice.has(place) { continue }
    for it in candidate.chances {
      after[it.slot] = min(after[it.slot], chance.probability(it.chance))
    }
  }

  after
}

// The gains don't add up, but twelve measures have only 4,096 sets, so this tries them all.
pub fn cheapest(
  top: Gate,
  medians: Probabilities,
  candidates: [Candidate],
  target: Chance,
) -> Choice? {
  proved require risk.are_probabilities(medians), candidates.size <= max_measures

  choices = List.filled_by(1 << candidates.size, bits => Choice { bits: u16(bits) })
  risks = risk.of_each(top, choices.map(it => lowered(medians, candidates, it)))
  offers =
    choices.map(it => Offer { choice: it, cost: cost_of(candidates, it), risk: risks[it.bits] })
  best_of(offers.filter(it => chance.is_within(it.risk, target)))?.choice
}

data Offer { choice: Choice, cost: Int, risk: F64 }

// Each risk is compared with the safest's, since being within a billionth isn't transitive.
fn best_of(offers: [Offer]) -> Offer? {
  lowest_cost = (try offers.min_by(it => it.cost)).cost
  cheap = offers.filter(it => it.cost == lowest_cost)
  safest = try cheap.min_by(it => it.risk.ordered_bits())
  var best = safest
  for it in cheap {
    if it.risk <= safest.risk * (1.0 + 1e-9) and it.choice.comes_before(best.choice) { best = it }
  }

  best
}
