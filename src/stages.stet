// An assessment's way from a draft to its results.
import calls { Seen }
import server/backend { Tx, User }
import ./access
import ./assessments { Overview }
import ./state { State }

// This fixes the question for good, so it's refused unless that's just as the chair saw it.
export mutation open(user: User, edit db: State, edit tx: Tx, seen: Seen<Overview>) {
  id = seen.value.id
  var draft = access.draft(db, tx, id)
  current = assessments.overview_of(db, user, id, draft)
  seen.check_unchanged(current)
  if not draft.is_ready() {
    fail calls.invalid("It can't open yet. {current.to_do.join(" ")}")
  }

  draft.stage = :open
  draft.since = tx.now
  db.assessments.put(id, draft)
}
