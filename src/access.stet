// Who may see and do what. Queries and mutations get their rows from these functions, and don't
// test the caller themselves.
import calls
import server/backend { Tx, User }
import ./roles { Role }
import ./state { Assessment, State }

// Returns the assessments that the user may see, newest first, with their ids.
pub fn assessments(db: State, user: User) -> List<(Text, Assessment)> {
  db.assessments.all().reversed().to_list().filter(((_, saved)) => may_see(user, saved))
}

// A stranger gets the same answer whether or not the assessment exists.
pub fn assessment(db: State, user: User, id: Str) -> Assessment {
  if db.assessments.get(id) is some(saved) and may_see(user, saved) { return saved }
  fail not_found()
}

fn may_see(user: User, saved: Assessment) -> Bool { saved.is_visible_to(user.id, user.role) }

pub fn may_chair(user: User, saved: Assessment) -> Bool { saved.is_chaired_by(user.id, user.role) }

pub fn check_may_start(tx: Tx) {
  if tx.role < Role.chair.rank() {
    fail calls.forbidden("Only a chair can start an assessment.")
  }
}

// Returns an assessment for its chair to change.
pub fn chaired(db: State, tx: Tx, id: Str) -> Assessment {
  saved = db.assessments.get(id) else fail not_found()
  if not saved.is_visible_to(tx.user_id, tx.role) { fail not_found() }
  if not saved.is_chaired_by(tx.user_id, tx.role) {
    fail calls.forbidden("Only this assessment's chair can do that.")
  }

  if saved.stage is :closed {
    fail calls.invalid("This assessment has closed, and that's final.")
  }

  saved
}

pub fn draft(db: State, tx: Tx, id: Str) -> Assessment {
  saved = chaired(db, tx, id)
  if saved.stage is not :draft {
    fail calls.invalid("This assessment has been opened, so its question can't be changed.")
  }

  saved
}

fn not_found() -> calls.CallError {
  calls.not_found("There's no such assessment, or you aren't on its panel.")
}
