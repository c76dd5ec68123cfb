// Who is asked to estimate.
import calls
import server/backend { Tx }
import ../share/details { max_panel }
import ./access
import ./state { Assessment, State }

export mutation add(edit db: State, edit tx: Tx, id: Text, engineer_id: Text) {
  var saved = access.unclosed(db, tx, id)
  if not db.names.has(engineer_id) { fail calls.invalid("That person no longer has an account.") }
  if saved.panel.has(engineer_id) { return }
  if saved.panel.size >= max_panel {
    fail calls.invalid("A panel can have at most {max_panel} engineers.")
  }

  saved.panel.push(engineer_id)
  db.assessments.put(id, saved)
}

export mutation remove(edit db: State, edit tx: Tx, id: Text, engineer_id: Text) {
  var saved = access.unclosed(db, tx, id)
  if not saved.panel.has(engineer_id) { return }
  if db.estimate_count(id, engineer_id) > 0 {
    fail calls.invalid("They've given estimates, so they stay on the panel.")
  }

  saved.panel.retain(other => other != engineer_id)
  is_needed = not has_left(tx, engineer_id) and not can_give_enough(db, tx, id, saved)
  if saved.stage is :open and (is_needed or not saved.is_ready()) {
    fail calls.invalid("Too few would be left to give enough estimates. Add someone else first.")
  }

  db.assessments.put(id, saved)
}

// Whether their account is disabled, or their invitation withdrawn. They stay on their panels.
pub fn has_left(tx: Tx, engineer_id: Str) -> Bool {
  tx.members.get(engineer_id)?.disabled else true
}

// Whether each failure has enough estimates, or could still get them.
pub fn can_give_enough(db: State, tx: Tx, id: Str, saved: Assessment) -> Bool {
  saved.tree.failures.all(failure => {
    saved.panel.count(it => not has_left(tx, it) or db.estimates.has((id, it, failure.slot)))
      >= saved.details.quorum
  })
}
