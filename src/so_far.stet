// What an engineer's estimates add up to while their assessment is open. It's worked out afresh
// each time, and never saved.
import server/backend { User }
import ../share/chance { Chance }
import ../share/fault_tree { Slot, Wording }
import ./access
import ./analysis { Vote }
import ./results
import ./state { Assessment, State }

// A gap is a failure that the engineer hasn't estimated. They're listed by letter.
pub type AnswerSoFar = found(risk: F64, filled: List<Slot>) | blocked(unfilled: List<Slot>)

// Gives none unless the assessment is open, and the user has saved an estimate in it.
export query of(user: User, db: State, id: Text) -> AnswerSoFar? {
  saved = access.assessment(db, user, id)
  if saved.stage is not :open { return none }
  own = own_votes(db, user, id, saved)
  if own.is_empty() { return none }

  gaps = saved.tree.failures.filter(failure => not own.any(it => it.slot == failure.slot))
  rounds = access.earlier_rounds(db, user, saved)
    .filter(((_, earlier)) => earlier.details.briefing == saved.details.briefing)
  fills = gaps.filter_map(gap => {
    Vote { slot: gap.slot, chance: try latest_median(db, user, rounds, gap.wording) }
  })

  slots = gaps.map(it => it.slot)
  match analysis.own_risk(saved.tree, own + fills) {
    some(risk) => :found(risk, slots)
    none => :blocked(slots.filter(slot => not fills.any(it => it.slot == slot)))
  }
}

fn own_votes(db: State, user: User, id: Str, saved: Assessment) -> List<Vote> {
  saved.tree.failures.filter_map(failure => {
    estimate = try access.estimate(db, user, (id, user.id, failure.slot))
    Vote { slot: failure.slot, chance: chance.of(estimate.chance) }
  })
}

// Only closed rounds will do. An engineer could work the open round's median back out of their
// answer, and that would give away sealed estimates.
fn latest_median(db: State, user: User, rounds: [(Text, Assessment)], wording: Wording) -> Chance? {
  for (id, earlier) in rounds {
    slot = earlier.tree.failures.first_where(it => it.wording == wording)?.slot else continue
    given = results.votes(results.opinions_on(db, user, id, earlier, slot))
    if analysis.spread(given, slot, earlier.details.quorum) is some(spread) { return spread.median }
  }

  none
}
