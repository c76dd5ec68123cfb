// An assessment's way from a draft to its results.
import calls { Seen }
import server/backend { Tx, User }
import ../share/fault_tree { Slot }
import ./access
import ./assessments { Overview }
import ./called_for { saved_chances }
import ./estimates
import ./panels
import ./state { State }

// This fixes the question for good, so it's refused unless that's just as the chair saw it.
export mutation open(user: User, edit db: State, edit tx: Tx, seen: Seen<Overview>) {
  claim if succeeds {
    db.assessments.row(seen.value.id) is some(its)
      and its.stage is :open
      and its.tree.is_finished()
      and its.panel.size >= its.details.quorum
  }

  id = seen.value.id
  var draft = access.draft(db, tx, id)
  current = assessments.overview_of(db, user, id, draft)
  seen.check_unchanged(current)
  if not draft.is_ready() {
    fail calls.invalid("It can't open yet. {current.to_do.join(" ")}")
  }

  if not panels.can_give_enough(db, tx, id, draft) {
    gone = current.panel.filter(it => panels.has_left(tx, it.id)).map(it => it.name).join(", ")
    fail calls.invalid("It can't open yet. Too few of the panel can still sign in. Replace {gone}.")
  }

  draft.stage = :open
  draft.since = tx.now
  db.assessments.put(id, draft)
}

// `seen_short` has the failures that the chair knew to have too few estimates. So a withdrawal at
// the last moment can't cost them the final figure without their knowing.
export mutation close(edit db: State, edit tx: Tx, id: Text, seen_short: Seen<List<Slot>>) {
  // A round only closes if the call names just the failures that have too few estimates.
  claim if succeeds {
    (old db).assessments.row(id) is some(its) and every failure in its.tree.failures {
      seen_short.value.has(failure.slot)
        == (saved_chances(old db, id, its, failure.slot).size < its.details.quorum)
    }
  }

  var saved = access.unclosed(db, tx, id)
  if saved.stage is :draft { fail calls.forbidden("This assessment hasn't opened yet.") }
  seen_short.check_unchanged(estimates.progress_of(db, id, saved).short)

  saved.stage = :closed
  saved.since = tx.now
  db.assessments.put(id, saved)
}
