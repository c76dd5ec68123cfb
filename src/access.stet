// Who may see and do what. Queries and mutations get their rows from these functions, and don't
// test the caller themselves.
import calls
import server/backend { Tx, User }
import server/private_rows
import ../share/estimate { Estimate }
import ../share/fault_tree { Slot }
import ./roles { Role }
import ./state { Assessment, EstimateKey, SavedMeasure, State }

// Who may see an assessment, as NOTES.md has it. This is for the claims, and is kept apart from
// `may_see` so that one slip can't change both.
pub spec fn is_in_audience(user: User, its: Assessment) -> Bool {
  is_admin = user.role >= Role.admin.rank()
  is_still_its_chair = its.chair_id == user.id and user.role >= Role.chair.rank()
  is_admin or is_still_its_chair or (its.panel.has(user.id) and its.stage is not :draft)
}

// What's saved under a key, whoever is asking. Only claims can call this.
pub spec fn saved_estimate(db: State, key: EstimateKey) -> Estimate? {
  stored = try db.estimates.row(key)
  stored.read(private_rows.read_as(stored.owner))?.estimate
}

// Returns the assessments that the user may see, newest first, with their ids.
pub fn assessments(db: State, user: User) -> List<(Text, Assessment)> {
  claim every (id, its) in result { db.assessments.row(id) == its and is_in_audience(user, its) }
  claim every id: Text {
    if db.assessments.row(id) is some(its) and is_in_audience(user, its) { result.has((id, its)) }
  }

  db.assessments.all().reversed().to_list().filter(((_, saved)) => may_see(user, saved))
}

// A stranger gets the same answer whether or not the assessment exists.
pub fn assessment(db: State, user: User, id: Str) -> Assessment {
  claim succeeds == (db.assessments.row(id) is some(its) and is_in_audience(user, its))
  claim if succeeds { db.assessments.row(id) == result }

  if db.assessments.get(id) is some(saved) and may_see(user, saved) { return saved }
  fail not_found()
}

// Returns the id only if it's of an assessment that the user may see.
pub fn if_visible(db: State, user: User, id: Text?) -> Text? {
  spec is_seen =
    id is some(it) and db.assessments.row(it) is some(its) and is_in_audience(user, its)
  claim result == if is_seen { id } else { none }

  if may_see(user, try db.assessments.get(try id)) { id } else { none }
}

// The closed rounds before this one, with their ids and the latest first. It passes over any that
// the user may not see.
pub fn earlier_rounds(db: State, user: User, current: Assessment) -> List<(Text, Assessment)> {
  claim every (id, its) in result {
    db.assessments.row(id) == its and its.stage is :closed and is_in_audience(user, its)
  }

  var found = List<(Text, Assessment)>(), previous = current.previous
  for _ in 1..current.round {
    id = previous else break
    earlier = db.assessments.get(id) else break
    if earlier.stage is :closed and may_see(user, earlier) { found.push((id, earlier)) }
    previous = earlier.previous
  }

  found
}

fn may_see(user: User, saved: Assessment) -> Bool { saved.is_visible_to(user.id, user.role) }

pub fn may_chair(user: User, saved: Assessment) -> Bool { saved.is_chaired_by(user.id, user.role) }

pub fn check_may_start(tx: Tx) {
  if tx.role < Role.chair.rank() {
    fail calls.forbidden("Only a chair can start an assessment.")
  }
}

// Returns a draft or an open assessment, for its chair to change.
pub fn unclosed(db: State, tx: Tx, id: Str) -> Assessment {
  saved = chaired(db, tx, id)
  if saved.stage is :closed {
    fail calls.forbidden("This assessment has closed, and that's final.")
  }

  saved
}

pub fn closed(db: State, tx: Tx, id: Str) -> Assessment {
  saved = chaired(db, tx, id)
  if saved.stage is not :closed { fail calls.forbidden("Close this round first.") }
  saved
}

pub fn draft(db: State, tx: Tx, id: Str) -> Assessment {
  saved = unclosed(db, tx, id)
  if saved.stage is not :draft {
    fail calls.forbidden("This assessment has been opened, so its question can't be changed.")
  }

  saved
}

// All who can see a final figure can see its measures.
pub fn measures(db: State, user: User, id: Str) -> List<SavedMeasure> {
  _ = assessment(db, user, id)
  measures_if_figured(db, id)
}

// Returns an assessment's measures, for its chair to change. A measure is judged against the
// medians, so without a final figure this refuses before any are looked at.
pub fn measures_to_change(db: State, tx: Tx, id: Str) -> List<SavedMeasure> {
  _ = chaired(db, tx, id)
  measures_if_figured(db, id)
}

fn measures_if_figured(db: State, id: Str) -> List<SavedMeasure> {
  if not db.has_final_figure(id) {
    fail calls.forbidden("This assessment has no final figure, so it can't have measures.")
  }

  db.measures_of(id)
}

// Returns none if there's no such estimate, or if it's still sealed from this user.
pub fn estimate(db: State, user: User, key: EstimateKey) -> Estimate? {
  // Someone else's estimate is only given after closing, and only to the panel, an admin, or its
  // chair while they still have that role.
  claim if result is not none and db.estimates.row(key)?.owner != user.id {
    db.assessments.row(key.0) is some(its) and its.stage is :closed and is_in_audience(user, its)
  }

  // Its author always gets it, and so do all of those after closing, just as it was saved.
  claim result is none or result == saved_estimate(db, key)
  claim if db.assessments.row(key.0) is some(its) {
    is_own = db.estimates.row(key)?.owner == user.id
    if is_own or (its.stage is :closed and is_in_audience(user, its)) {
      result == saved_estimate(db, key) and (result is none) == (db.estimates.row(key) is none)
    }
  }

  stored = try db.estimates.get(key)

  // This runs for every estimate, and `get` would copy the assessment's whole tree each time.
  is_revealed = try db.assessments.read(key.0, it => it.stage is :closed and may_see(user, it))
  stored.read(private_rows.read_as(if is_revealed { stored.owner } else { user.id }))?.estimate
}

// Returns where the caller's own estimate of a failure goes, if they may change it now.
pub fn key_to_estimate(db: State, tx: Tx, id: Str, slot: Slot) -> EstimateKey {
  // The store's rules would be kept by refusing everyone, so this says who is let through.
  claim succeeds
    == (db.assessments.row(id) is some(its)
      and its.stage is :open
      and its.panel.has(tx.user_id)
      and any failure in its.tree.failures { failure.slot == slot })
  claim if succeeds { result == (id, tx.user_id, slot) }

  saved = visible(db, tx, id)
  if not saved.panel.has(tx.user_id) { fail calls.forbidden("Only the panel can give estimates.") }
  match saved.stage {
    :draft => fail calls.forbidden("This assessment hasn't opened yet.")
    :closed => fail calls.forbidden("This assessment has closed, so that estimate wasn't changed.")
    :open => {}
  }

  if not saved.tree.failures.any(failure => failure.slot == slot) {
    fail calls.invalid("That failure isn't in the tree.")
  }

  (id, tx.user_id, slot)
}

fn chaired(db: State, tx: Tx, id: Str) -> Assessment {
  saved = visible(db, tx, id)
  if not saved.is_chaired_by(tx.user_id, tx.role) {
    fail calls.forbidden("Only this assessment's chair can do that.")
  }

  saved
}

fn visible(db: State, tx: Tx, id: Str) -> Assessment {
  saved = db.assessments.get(id) else fail not_found()
  if not saved.is_visible_to(tx.user_id, tx.role) { fail not_found() }
  saved
}

fn not_found() -> calls.CallError {
  calls.not_found("There's no such assessment, or you aren't on its panel.")
}
