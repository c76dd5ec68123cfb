// The probability of a gate's event, given the probabilities of the independent failures below it.
import ../share/fault_tree { Combination, Gate, Slot, max_failures }

// Each failure's probability, by its slot.
pub type Probabilities = [F64; max_failures]

// Multiplying up the tree, gate by gate, would count a failure again in each branch that has it. So
// this takes the failures one at a time instead, and weighs what follows if each happens against
// what follows if it doesn't. Nothing is left out as too rare, so only rounding makes it inexact.
pub fn of(gate: Gate, probabilities: Probabilities) -> F64 {
  given(gate, probabilities, Combination {}, 0)
}

// Of the failures before `next`, just those in `failed` have happened.
fn given(gate: Gate, probabilities: Probabilities, failed: Combination, next: Int) -> F64 {
  claim terminates
  decreases max(0, max_failures - next)

  if gate.occurs(failed) { return 1.0 }  // No further failure can put that right.
  slot = Slot.of(next) else return 0.0

  // allow(deep-input): It goes one level deeper for each of the ten slots.
  if_it_holds = given(gate, probabilities, failed, slot + 1)
  if probabilities[slot] == 0.0 { return if_it_holds }
  if_it_fails = given(gate, probabilities, failed.plus(slot), slot + 1)

  // Written this way, a failure that makes no difference doesn't even change the rounding.
  if_it_holds + probabilities[slot] * (if_it_fails - if_it_holds)
}
