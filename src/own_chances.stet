// One engineer's chances. Their answer so far, their own answer in the results and their own answer
// under a set of measures all start from these.
import server/backend { User }
import ../share/chance
import ../share/fault_tree { Slot }
import ./access
import ./analysis { FailureChance }
import ./called_for {
  are_own_chances, is_filed_by_owner, is_revealed, panel_chances, saved_chances_by,
}
import ./state { Assessment, State }

// Leaves out the failures that they skipped, and any estimate that's still sealed from the user.
pub fn of(
  db: State,
  user: User,
  id: Str,
  saved: Assessment,
  engineer_id: Str,
) -> List<FailureChance> {
  proved require db.assessments.row(id) == saved

  spec may_read =
    is_revealed(db, user, id, saved) or (engineer_id == user.id and is_filed_by_owner(db))
  claim if may_read {
    identical(result, saved_chances_by(db, id, saved, engineer_id))
  }

  claim if may_read { are_own_chances(result, db, id, saved, engineer_id) }
  claim if may_read {
    result.is_empty()
      == (every it in saved.tree.failures { not db.estimates.has((id, engineer_id, it.slot)) })
  }

  // This repeats the body, so it checks nothing. It's for `secrecy.hidden_from_so_far`, which can't
  // assume `may_read`, and without this needs a long search to see how the estimates are read.
  claim identical(
    result,
    saved.tree.failures.filter_map(it => chance_of(db, user, id, engineer_id, it.slot)),
  )

  saved.tree.failures.filter_map(failure => chance_of(db, user, id, engineer_id, failure.slot))
}

// The same for each of the panel in turn.
pub fn of_panel(db: State, user: User, id: Str, saved: Assessment) -> List<List<FailureChance>> {
  proved require is_revealed(db, user, id, saved)
  claim identical(result, panel_chances(db, id, saved))

  saved.panel.map(engineer_id => of(db, user, id, saved, engineer_id))
}

fn chance_of(db: State, user: User, id: Str, engineer_id: Str, slot: Slot) -> FailureChance? {
  estimate = try access.estimate(db, user, (id, engineer_id, slot))
  FailureChance { slot, chance: chance.of(estimate.chance) }
}
