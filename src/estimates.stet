// An engineer's own estimates, and how far the panel has got.
import calls { Edit, Seen }
import server/backend { Tx, User }
import server/private_rows { Private }
import ../share/chance
import ../share/estimate { Estimate }
import ../share/fault_tree { Failure, Slot }
import ./access
import ./called_for { saved_chances }
import ./state { Assessment, State, Submission }

pub data SheetRow { key slot: Slot, failure: Failure, estimate: Estimate? }

// A row for each failure, with the user's own estimate if they've given one.
export query mine(user: User, db: State, id: Text) -> List<SheetRow> {
  access.assessment(db, user, id).tree.failures.map(failure => SheetRow {
    slot: failure.slot,
    failure,
    estimate: access.estimate(db, user, (id, user.id, failure.slot)),
  })
}

export mutation save(
  user: User,
  edit db: State,
  edit tx: Tx,
  id: Text,
  slot: Slot,
  change: Edit<Estimate?>,
) -> Estimate? {
  // What the engineer is told was saved is what's saved, and no other estimate changes.
  claim if succeeds {
    result is not none
      and access.saved_estimate(db, (id, tx.user_id, slot)) == result
      and db.estimates.differs_only_at(old db.estimates, (id, tx.user_id, slot))
  }

  claim if succeeds and result is some(saved) { chance.read_typed(saved.chance) is not none }

  key = access.key_to_estimate(db, tx, id, slot)
  typed = change.over(access.estimate(db, user, key))
    else fail calls.invalid("Enter a chance first.", field: "chance")
  chance.check_is_clear(typed.chance, "chance")
  db.estimates.put(key, Private(tx.user_id, Submission { estimate: typed }))
  typed
}

export mutation withdraw(
  user: User,
  edit db: State,
  edit tx: Tx,
  id: Text,
  slot: Slot,
  seen: Seen<Estimate?>,
) {
  key = access.key_to_estimate(db, tx, id, slot)
  saved = access.estimate(db, user, key) else return
  seen.check_unchanged(some(saved))
  db.estimates.remove(key)
}

pub data Tally { key slot: Slot, count: Int }

// This comes from the estimates' keys alone, so it says who has estimated what, but never how.
// `per_engineer` is by their id, and `short` has the failures that have too few estimates.
pub data Progress { per_failure: List<Tally>, per_engineer: Map<Text, Int>, short: List<Slot> }

export query progress(user: User, db: State, id: Text) -> Progress {
  progress_of(db, id, access.assessment(db, user, id))
}

pub fn progress_of(db: State, id: Str, saved: Assessment) -> Progress {
  // The chair is warned of just those failures that would block the final figure.
  claim every failure in saved.tree.failures {
    result.short.has(failure.slot)
      == (saved_chances(db, id, saved, failure.slot).size < saved.details.quorum)
  }

  per_failure =
    saved.tree.failures.map(it => Tally { slot: it.slot, count: db.tally(id, saved, it.slot) })
  prove every it in per_failure { it.count == saved_chances(db, id, saved, it.slot).size }

  per_engineer = saved.panel.map(it => (it, db.estimate_count(id, it)))
  Progress {
    per_failure,
    per_engineer: Map.of(per_engineer, it => it),
    short: per_failure.filter(it => it.count < saved.details.quorum).map(it => it.slot),
  }
}
