// What an engineer's estimates add up to while their assessment is open. It's worked out afresh
// each time, and never saved.
import server/backend { User }
import ../share/chance { Chance }
import ../share/fault_tree { Failure, FaultTree, Slot }
import ./access
import ./analysis { FailureChance }
import ./called_for {
  first_median, is_filed_by_owner, is_own_answer, is_revealed, median_worded, saved_gaps,
}
import ./own_chances
import ./results
import ./state { Assessment, State }

// A gap is a failure that the engineer hasn't estimated. They're listed by letter.
pub type AnswerSoFar = found(risk: F64, filled: List<Slot>) | blocked(unfilled: List<Slot>)

// No gap is filled in without being named, and nothing that they've estimated is named.
spec fn is_called_for(
  sent: AnswerSoFar?,
  db: State,
  id: Str,
  saved: Assessment,
  user_id: Str,
) -> Bool {
  gaps = saved_gaps(db, id, saved, user_id)
  is_due = saved.stage is :open
    and any it in saved.tree.failures { db.estimates.has((id, user_id, it.slot)) }
  match sent {
    none => not is_due
    some(:found(risk, filled)) => is_due
      and filled == gaps
      and (not gaps.is_empty() or is_own_answer(risk, db, id, saved, user_id))
    some(:blocked(unfilled)) => is_due
      and not unfilled.is_empty()
      and every it in unfilled { gaps.has(it) }
  }
}

// Gives none unless the assessment is open, and the user has saved an estimate in it.
export query of(user: User, db: State, id: Text) -> AnswerSoFar? {
  claim succeeds == (db.assessments.row(id) is some(its) and access.is_in_audience(user, its))
  claim if succeeds and db.assessments.row(id) is some(its) and is_filed_by_owner(db) {
    is_called_for(result, db, id, its, user.id)
  }

  saved = access.assessment(db, user, id)
  if saved.stage is not :open { return none }
  own = own_chances.of(db, user, id, saved, user.id)
  if own.is_empty() { return none }

  gaps = gaps_in(saved.tree, own)
  proof if is_filed_by_owner(db) {
    called_for.gives_own_answer(own, db, id, saved, user.id)
    prove gaps == saved.tree.failures.filter(it => not db.estimates.has((id, user.id, it.slot)))
  }

  add_up(saved.tree, own, fills_for(db, user, rounds_to_fill_from(db, user, saved), gaps))
}

fn add_up(tree: FaultTree, own: [FailureChance], fills: [FailureChance]) -> AnswerSoFar {
  claim if result is :blocked(unfilled) {
    every slot in unfilled { gaps_in(tree, own).map(it => it.slot).has(slot) }
  }

  chances = own + fills
  match analysis.own_risk(tree, chances) {
    some(risk) => :found(risk, gaps_in(tree, own).map(it => it.slot))
    none => :blocked(gaps_in(tree, chances).map(it => it.slot))
  }
}

pub fn gaps_in(tree: FaultTree, chances: [FailureChance]) -> List<Failure> {
  tree.failures.filter(failure => not chances.any(it => it.slot == failure.slot))
}

// Only closed rounds will do. An engineer could work the open round's median back out of their
// answer, and that would give away sealed estimates.
pub fn rounds_to_fill_from(db: State, user: User, saved: Assessment) -> List<(Text, Assessment)> {
  claim every (id, earlier) in result {
    is_revealed(db, user, id, earlier) and earlier.details.briefing == saved.details.briefing
  }

  access.earlier_rounds(db, user, saved).filter(((_, it)) => it.has_same_briefing(saved))
}

pub fn fills_for(
  db: State,
  user: User,
  rounds: [(Text, Assessment)],
  gaps: [Failure],
) -> List<FailureChance> {
  proved require every (id, earlier) in rounds { is_revealed(db, user, id, earlier) }
  claim identical(result, gaps.filter_map(gap => first_median(db, rounds, gap)))

  gaps.filter_map(gap => latest_median(db, user, rounds, gap))
}

// `rounds` has the latest first.
fn latest_median(
  db: State,
  user: User,
  rounds: [(Text, Assessment)],
  gap: Failure,
) -> FailureChance? {
  proved require every (id, earlier) in rounds { is_revealed(db, user, id, earlier) }
  claim result == first_median(db, rounds, gap)

  for (id, earlier) in rounds {
    median = median_in(db, user, id, earlier, gap) else continue
    return FailureChance { slot: gap.slot, chance: median }
  }

  none
}

fn median_in(db: State, user: User, id: Str, closed: Assessment, gap: Failure) -> Chance? {
  proved require is_revealed(db, user, id, closed)
  claim result == median_worded(db, id, closed, gap.wording)

  slot = try closed.tree.slot_of_same(gap)
  given = results.chances_in(results.opinions_on(db, user, id, closed, slot))
  analysis.spread(given, slot, closed.details.quorum)?.median
}
