// Why the rounding in risk.stet stays small. Nothing that it adds is negative, so each failure only
// adds a little to the error, as a share of the answer.
part of risk

// How far one number may be above another: by a factor, and by a trace more for those near zero.
spec data Slack { factor: F64, trace: F64 } where 1.0 <= factor <= 1.001 and 1e-40 <= trace <= 1e-20

spec fn is_under(one: F64, other: F64, slack: Slack) -> Bool {
  0.0 <= one <= 2.0 and 0.0 <= other <= 2.0 and one <= other * slack.factor + slack.trace
}

spec fn is_within(one: F64, other: F64, slack: Slack) -> Bool {
  is_under(one, other, slack) and is_under(other, one, slack)
}

// What's allowed after weighing the failures from `next` on.
spec fn slack_from(next: Int) -> Slack {
  require 0 <= next <= max_failures

  traces = [1e-30, 1e-31, 1e-32, 1e-33, 1e-34, 1e-35, 1e-36, 1e-37, 1e-38, 1e-39, 1e-40]
  Slack { factor: 1.0 + F64(max_failures + 1 - next) * 2e-14, trace: traces[next] }
}

spec fn mixed(p: F64, holds: F64, down: F64) -> F64 { (1.0 - p) * holds + p * down }

proof fn scales(weight: F64, one: F64, other: F64, slack: Slack) {
  require 0.0 <= weight <= 1.0, is_under(one, other, slack)
  claim weight * one <= (weight * other) * (slack.factor + 2e-15) + 2.0 * slack.trace
}

proof fn adds(a: F64, b: F64, over_a: F64, over_b: F64, factor: F64, trace: F64) {
  require 0.0 <= a <= 3.0, 0.0 <= b <= 3.0, 0.0 <= over_a <= 3.0, 0.0 <= over_b <= 3.0
  require 1.0 <= factor <= 1.002, 1e-40 <= trace <= 1e-19
  require a <= over_a * factor + trace, b <= over_b * factor + trace
  claim a + b <= (over_a + over_b) * (factor + 2e-15) + 3.0 * trace
}

// Weighing two answers adds little to the error that they had.
proof fn mixes(p: F64, holds: F64, down: F64, over_holds: F64, over_down: F64, slack: Slack) {
  require 0.0 <= p <= 1.0, is_under(holds, over_holds, slack), is_under(down, over_down, slack)
  claim mixed(p, holds, down)
    <= mixed(p, over_holds, over_down) * (slack.factor + 2e-15 + 2e-15) + 3.0 * (2.0 * slack.trace)

  q = 1.0 - p
  scales(q, holds, over_holds, slack)
  scales(p, down, over_down, slack)
  adds(q * holds, p * down, q * over_holds, p * over_down, slack.factor + 2e-15, 2.0 * slack.trace)
}

// The code's shortcuts are as good as the formula.
proof fn shortcuts(found: F64, p: F64, holds: F64, down: F64) {
  require 0.0 <= p <= 1.0, 0.0 <= holds <= 1.0, 0.0 <= down <= 2.0
  require (p == 0.0 and found == holds) or (down <= 1.0 and found == weigh(p, holds, down))
  claim 0.0 <= found <= 1.0
  claim is_within(found, mixed(p, holds, down), Slack { factor: 1.0 + 2e-15, trace: 1e-40 })
}

proof fn chains(found: F64, middle: F64, expected: F64, slot: Slot) {
  spec slack = slack_from(slot + 1)
  spec (factor, trace) = (slack.factor + 2e-15 + 2e-15, 3.0 * (2.0 * slack.trace))

  require 0.0 <= found <= 1.0, 0.0 <= expected
  require is_within(found, middle, Slack { factor: 1.0 + 2e-15, trace: 1e-40 })
  require middle <= expected * factor + trace, expected <= middle * factor + trace

  claim is_within(found, expected, slack_from(slot)) by { cases slot }
}

// One failure's step: if both of its answers are near the textbook's, so is what it makes of them.
proof fn weighs(
  found: F64,
  p: F64,
  holds: F64,
  down: F64,
  its_holds: F64,
  its_down: F64,
  slot: Slot,
) {
  spec slack = slack_from(slot + 1)

  require 0.0 <= p <= 1.0, holds <= 1.0
  require is_within(holds, its_holds, slack), is_within(down, its_down, slack)
  require (p == 0.0 and found == holds) or (down <= 1.0 and found == weigh(p, holds, down))

  claim found <= 1.0 and is_within(found, mixed(p, its_holds, its_down), slack_from(slot))

  shortcuts(found, p, holds, down)
  mixes(p, holds, down, its_holds, its_down, slack)
  mixes(p, its_holds, its_down, holds, down, slack)
  chains(found, mixed(p, holds, down), mixed(p, its_holds, its_down), slot)
}

proof fn is_bounded(gate: Gate, probabilities: Probabilities, failed: Combination, next: Int) {
  require are_probabilities(probabilities), 0 <= next <= max_failures
  decreases max_failures - next
  claim 0.0 <= textbook(gate, probabilities, failed, next) <= 1.0 + F64(max_failures - next) * 1e-14

  if next < max_failures {
    is_bounded(gate, probabilities, failed, next + 1)
    is_bounded(gate, probabilities, failed.plus(next), next + 1)
  }
}

proof fn is_within_itself(number: F64, slot: Slot) {
  require 0.0 <= number <= 2.0
  claim is_within(number, number, slack_from(slot + 1))
}

proof fn may_skip(
  gate: Gate,
  probabilities: Probabilities,
  failed: Combination,
  slot: Slot,
  holds: F64,
) {
  spec its_holds = textbook(gate, probabilities, failed, slot + 1)

  require are_probabilities(probabilities), probabilities[slot] == 0.0
  require holds <= 1.0, is_within(holds, its_holds, slack_from(slot + 1))

  claim is_within(holds, textbook(gate, probabilities, failed, slot), slack_from(slot))

  its_down = textbook(gate, probabilities, failed.plus(slot), slot + 1)
  is_bounded(gate, probabilities, failed.plus(slot), slot + 1)
  is_within_itself(its_down, slot)
  weighs(holds, probabilities[slot], holds, its_down, its_holds, its_down, slot)
}

proof fn may_weigh(
  gate: Gate,
  probabilities: Probabilities,
  failed: Combination,
  slot: Slot,
  holds: F64,
  down: F64,
) {
  spec its_holds = textbook(gate, probabilities, failed, slot + 1)
  spec its_down = textbook(gate, probabilities, failed.plus(slot), slot + 1)
  spec found = weigh(probabilities[slot], holds, down)

  require are_probabilities(probabilities)
  require holds <= 1.0, is_within(holds, its_holds, slack_from(slot + 1))
  require down <= 1.0, is_within(down, its_down, slack_from(slot + 1))

  claim found <= 1.0
  claim is_within(found, textbook(gate, probabilities, failed, slot), slack_from(slot))

  weighs(found, probabilities[slot], holds, down, its_holds, its_down, slot)
}

// Once the barrier is stopped, the textbook gets 1 too, so the code may stop there.
proof fn stays_stopped(gate: Gate, probabilities: Probabilities, failed: Combination, next: Int) {
  require are_probabilities(probabilities), 0 <= next <= max_failures, happens(gate, failed)
  decreases max_failures - next
  claim is_within(1.0, textbook(gate, probabilities, failed, next), slack_from(next))

  if next < max_failures {
    fault_tree.more_failures_never_help(gate, failed, failed.plus(next))
    stays_stopped(gate, probabilities, failed, next + 1)
    stays_stopped(gate, probabilities, failed.plus(next), next + 1)
    may_weigh(gate, probabilities, failed, next, 1.0, 1.0)
  }
}

// With the tree's own answers to look up, `looked_up` takes the very steps that `given` does.
proof fn looks_up_the_same(
  gate: Gate,
  stops: [Bool],
  probabilities: Probabilities,
  failed: Combination,
  next: Int,
) {
  require are_probabilities(probabilities), 0 <= next <= max_failures
  require stops.size == 1 << max_failures,
    every it: Combination { stops[it.bits] == happens(gate, it) }
  decreases max_failures - next
  claim identical(
    looked_up(stops, probabilities, failed, next),
    given(gate, probabilities, failed, next),
  )

  if next < max_failures {
    looks_up_the_same(gate, stops, probabilities, failed, next + 1)
    looks_up_the_same(gate, stops, probabilities, failed.plus(next), next + 1)
  }
}
