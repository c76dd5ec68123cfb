// Where to look for measures: how much of the risk each failure accounts for, and how rare it alone
// would have to become.
import ../share/chance { Chance }
import ../share/fault_tree { FaultTree, Gate, Slot }
import ./analysis
import ./risk { Probabilities }

pub type Goal = reach(Chance) | not_enough_alone

// `share` is the part of the risk that would go if the failure never happened. There's a `goal`
// only if a target is missed.
pub data Lead { key slot: Slot, share: F64, goal: Goal? }

// The largest share comes first.
pub fn of(tree: FaultTree, medians: Probabilities, target: Chance?) -> List<Lead> {
  proved require risk.are_probabilities(medians)

  analysis.savings(tree, medians).map(saving => Lead {
    slot: saving.slot,
    share: (saving.risk_with - saving.risk_without) / saving.risk_with,
    goal: if target is some(limit) and not chance.is_within(saving.risk_with, limit) {
      goal_for(tree.top, medians, saving.slot, limit)
    } else {
      none
    },
  })
}

// A rarer failure never raises the risk, so this can search by halves.
fn goal_for(top: Gate, medians: Probabilities, slot: Slot, target: Chance) -> Goal {
  proved require risk.are_probabilities(medians)
  claim if result is :reach(goal) { is_enough(top, medians, slot, goal, target) }

  first_enough = round_chances.partition_point(it => not is_enough(top, medians, slot, it, target))
  :reach(round_chances.get(first_enough) else return :not_enough_alone)
}

fn is_enough(top: Gate, medians: Probabilities, slot: Slot, tried: Chance, target: Chance) -> Bool {
  proved require risk.are_probabilities(medians)

  var probabilities = medians
  probabilities[slot] = chance.probability(tried)
  chance.is_within(risk.of(top, probabilities), target)
}

// 1 in N for every N of three significant digits, from 1 to a billion. Each is read as if it were
// typed, so a measure that copies a goal has just the chance that was tried.
const round_chances: List<Chance> =
  List.filled_by(9 * 900 + 1, step => { chance.of("1 in {100 + step % 900}e{step / 900 - 2}") })
