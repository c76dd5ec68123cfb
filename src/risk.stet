// The probability of a gate's event, given the probabilities of the independent failures below it.
part proofs/risk

import ../share/fault_tree { Combination, Gate, Slot, happens, max_failures }

// Each failure's probability, by its slot.
pub type Probabilities = [F64; max_failures]

pub spec fn are_probabilities(probabilities: Probabilities) -> Bool {
  every probability in probabilities { 0.0 <= probability <= 1.0 }
}

// The textbook's answer, for the claims. It weighs every outcome of the failures from `next` on,
// and takes none of the code's shortcuts.
spec fn textbook(gate: Gate, probabilities: Probabilities, failed: Combination, next: Int) -> F64 {
  require 0 <= next <= max_failures
  decreases max_failures - next

  if next == max_failures {
    return if happens(gate, failed) { 1.0 } else { 0.0 }
  }

  (1.0 - probabilities[next]) * textbook(gate, probabilities, failed, next + 1)
    + probabilities[next] * textbook(gate, probabilities, failed.plus(next), next + 1)
}

// Whether it's from 0 to 1, and is the textbook's answer to twelve digits. For a risk below 1e-17,
// this asks for fewer digits.
pub spec fn is_risk_of(found: F64, gate: Gate, probabilities: Probabilities) -> Bool {
  opaque

  expected = textbook(gate, probabilities, Combination {}, 0)
  0.0 <= found <= 1.0
    and found <= expected * (1.0 + 1e-12) + 1e-29
    and expected <= found * (1.0 + 1e-12) + 1e-29
}

// Multiplying up the tree, gate by gate, would count a failure again in each branch that has it. So
// this takes the failures one at a time instead, and weighs what follows if each happens against
// what follows if it doesn't. Nothing is left out as too rare, so only rounding makes it inexact.
pub fn of(gate: Gate, probabilities: Probabilities) -> F64 {
  proved require are_probabilities(probabilities)
  claim 0.0 <= result <= 1.0
  claim is_risk_of(result, gate, probabilities)

  given(gate, probabilities, Combination {}, 0)
}

// Of the failures before `next`, just those in `failed` have happened.
fn given(gate: Gate, probabilities: Probabilities, failed: Combination, next: Int) -> F64 {
  proved require are_probabilities(probabilities), 0 <= next <= max_failures
  claim 0.0 <= result <= 1.0
  claim is_within(result, textbook(gate, probabilities, failed, next), slack_from(next))
  claim terminates
  decreases max(0, max_failures - next)

  if gate.occurs(failed) {
    proof stays_stopped(gate, probabilities, failed, next)
    return 1.0  // No further failure can put that right.
  }

  slot = Slot.of(next) else return 0.0

  // allow(deep-input): It goes one level deeper for each of the ten slots.
  if_it_holds = given(gate, probabilities, failed, slot + 1)
  if probabilities[slot] == 0.0 {
    proof may_skip(gate, probabilities, failed, slot, if_it_holds)
    return if_it_holds
  }

  if_it_fails = given(gate, probabilities, failed.plus(slot), slot + 1)
  proof may_weigh(gate, probabilities, failed, slot, if_it_holds, if_it_fails)
  weigh(probabilities[slot], if_it_holds, if_it_fails)
}

// Written this way, a failure that makes no difference doesn't even change the rounding, and nor
// does one that's hidden behind a certain one. The `min` only bounds the rounding, as the claims on
// `of` show.
fn weigh(probability: F64, if_it_holds: F64, if_it_fails: F64) -> F64 {
  if if_it_holds == if_it_fails { return if_it_holds }
  min((1.0 - probability) * if_it_holds + probability * if_it_fails, 1.0)
}

// Gives just what `of` would for each case. With thousands of cases, walking the tree is nearly all
// of the work, so this does that once for each combination, and then looks the answers up.
pub fn of_each(gate: Gate, cases: [Probabilities]) -> List<F64> {
  proved require every it in cases { are_probabilities(it) }
  claim result.size == cases.size and every at, it in cases { identical(result[at], of(gate, it)) }

  stops = List.filled_by(1 << max_failures, bits => gate.occurs(Combination { bits: u16(bits) }))
  prove every it: Combination { stops[it.bits] == happens(gate, it) }
  prove every it in cases {
    identical(looked_up(stops, it, Combination {}, 0), of(gate, it))
  } by {
    looks_up_the_same(gate, stops, it, Combination {}, 0)
  }

  cases.map(it => looked_up(stops, it, Combination {}, 0))
}

// This is `given`, with the tree's answers in `stops`, by each combination's bits.
fn looked_up(stops: [Bool], probabilities: Probabilities, failed: Combination, next: Int) -> F64 {
  proved require stops.size == 1 << max_failures
  claim terminates
  decreases max(0, max_failures - next)

  if stops[failed.bits] { return 1.0 }
  slot = Slot.of(next) else return 0.0

  // allow(deep-input): It goes one level deeper for each of the ten slots.
  if_it_holds = looked_up(stops, probabilities, failed, slot + 1)
  if probabilities[slot] == 0.0 { return if_it_holds }
  weigh(
    probabilities[slot],
    if_it_holds,
    looked_up(stops, probabilities, failed.plus(slot), slot + 1),
  )
}
