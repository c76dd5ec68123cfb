// What an engineer's estimates add up to while their assessment is open. It's worked out afresh
// each time, and never saved.
import server/backend { User }
import ../share/chance
import ../share/fault_tree { Slot }
import ./access
import ./analysis { Vote }
import ./state { Assessment, State }

// A gap is a failure that the engineer hasn't estimated. They're listed by letter.
pub type AnswerSoFar = found(risk: F64) | blocked(unfilled: List<Slot>)

// Gives none unless the assessment is open, and the user has saved an estimate in it.
export query of(user: User, db: State, id: Text) -> AnswerSoFar? {
  saved = access.assessment(db, user, id)
  if saved.stage is not :open { return none }
  own = own_votes(db, user, id, saved)
  if own.is_empty() { return none }

  gaps = saved.tree.failures.filter(failure => not own.any(it => it.slot == failure.slot))
  match analysis.own_risk(saved.tree, own) {
    some(risk) => :found(risk)
    none => :blocked(gaps.map(it => it.slot))
  }
}

fn own_votes(db: State, user: User, id: Str, saved: Assessment) -> List<Vote> {
  saved.tree.failures.filter_map(failure => {
    estimate = try access.estimate(db, user, (id, user.id, failure.slot))
    Vote { slot: failure.slot, chance: chance.of(estimate.chance) }
  })
}
