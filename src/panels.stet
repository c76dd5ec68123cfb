// Who is asked to estimate.
import calls
import server/backend { Tx }
import ../share/details { max_panel }
import ./access
import ./state { State }

export mutation add(edit db: State, edit tx: Tx, id: Text, engineer_id: Text) {
  var saved = access.unclosed(db, tx, id)
  if not db.names.has(engineer_id) { fail calls.invalid("That person no longer has an account.") }
  if saved.panel.has(engineer_id) { return }
  if saved.panel.size >= max_panel {
    fail calls.invalid("A panel can have at most {max_panel} engineers.")
  }

  saved.panel.push(engineer_id)
  db.assessments.put(id, saved)
}

export mutation remove(edit db: State, edit tx: Tx, id: Text, engineer_id: Text) {
  var saved = access.unclosed(db, tx, id)
  if db.estimate_count(id, engineer_id) > 0 {
    fail calls.invalid("They've given estimates, so they stay on the panel.")
  }

  saved.panel.retain(other => other != engineer_id)
  if saved.stage is :open and not saved.is_ready() {
    fail calls.invalid("Too few would be left to give enough estimates. Add someone else first.")
  }

  db.assessments.put(id, saved)
}
