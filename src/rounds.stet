// Estimating again after the panel has talked. A new round is a new assessment, so the one before
// it stays as it closed, and the new estimates are sealed like any others.
import calls
import server/backend { Tx, User }
import server/private_rows { Private }
import ../share/chance { Chance }
import ../share/estimate { Estimate }
import ../share/fault_tree { Combination, Slot, happens }
import ./access
import ./results
import ./state { Assessment, State, Submission }

// Returns the id of a draft with the same tree, details and panel. If there's a next round already,
// it returns that.
export mutation start_next(edit db: State, edit tx: Tx, id: Text) -> Text {
  closed = access.closed(db, tx, id)
  if db.round_after(id) is some(existing) { return existing }

  next_id = tx.new_id()
  db.assessments.insert(next_id, Assessment {
    ..closed,
    stage: :draft,
    since: tx.now,
    round: closed.round + 1,
    previous: id,
  })

  next_id
}

pub data EarlierFailure { key slot: Slot, median: Chance?, own: Estimate? }

// `failures` leaves out any that have been reworded since, as those are different questions.
pub data LastRound {
  risk: F64?,
  failures: List<EarlierFailure>,
  is_same_briefing: Bool,
  is_same_question: Bool,  // Whether the tree is the same as well.
}

// Whether this is the user's own estimate, from the round before, of a failure that's worded alike.
spec fn gave_last_time(db: State, user: User, id: Str, slot: Slot, estimate: Estimate) -> Bool {
  current = db.assessments.row(id) else return false
  last_id = current.previous else return false
  earlier = db.assessments.row(last_id) else return false
  any now in current.tree.failures {
    now.slot == slot and any was in earlier.tree.failures {
      was.wording == now.wording
        and access.saved_estimate(db, (last_id, user.id, was.slot)) == estimate
    }
  }
}

spec fn is_briefed_as_before(db: State, id: Str) -> Bool {
  current = db.assessments.row(id) else return false
  last_id = current.previous else return false
  earlier = db.assessments.row(last_id) else return false
  current.details.briefing == earlier.details.briefing
}

spec fn fails_as_before(db: State, id: Str) -> Bool {
  current = db.assessments.row(id) else return false
  last_id = current.previous else return false
  earlier = db.assessments.row(last_id) else return false
  current.tree.failures == earlier.tree.failures and every failed: Combination {
    happens(current.tree.top, failed) == happens(earlier.tree.top, failed)
  }
}

// Gives none in a first round, and to someone who had no part in the last one.
export query last(user: User, db: State, id: Text) -> LastRound? {
  claim if succeeds and result is some(sent) {
    every it in sent.failures {
      if it.own is some(own) { gave_last_time(db, user, id, it.slot, own) }
    }
  }

  claim if succeeds and result is some(sent) {
    sent.is_same_briefing == is_briefed_as_before(db, id)
  }

  // Two risks are only shown as answers to one question if the same estimates would give both.
  claim if succeeds and result is some(sent) and sent.is_same_question {
    is_briefed_as_before(db, id) and fails_as_before(db, id)
  }

  current = access.assessment(db, user, id)
  last_id = try access.if_visible(db, user, current.previous)
  earlier = access.assessment(db, user, last_id)
  found = try results.of(user, db, last_id)

  slots = current.tree.failures.filter_map(it => (it.slot, try earlier.tree.slot_of_same(it)))
  is_same_briefing = current.has_same_briefing(earlier)
  LastRound {
    risk: found.figures?.risk,
    failures: slots.map(((slot, last_slot)) => EarlierFailure {
      slot,
      median: found.failures.first_where(it => it.slot == last_slot)?.spread?.median,
      own: access.estimate(db, user, (last_id, user.id, last_slot)),
    }),
    is_same_briefing,
    is_same_question: is_same_briefing and current.tree.looks_like(earlier.tree),
  }
}

// Gives the same estimate as in the last round, unless the briefing has changed or the engineer has
// given one in this.
export mutation keep_estimate(user: User, edit db: State, edit tx: Tx, id: Text, slot: Slot) {
  claim if succeeds {
    access.saved_estimate(db, (id, tx.user_id, slot)) is some(kept)
      and gave_last_time(old db, user, id, slot, kept)
      and is_briefed_as_before(old db, id)
      and chance.read_typed(kept.chance) is not none
  }

  key = access.key_to_estimate(db, tx, id, slot)
  if db.estimates.has(key) {
    fail calls.forbidden("You've already estimated that in this round.")
  }

  earlier = last(user, db, id)
  if earlier?.is_same_briefing == false {
    fail calls.forbidden("The briefing has changed since the last round, so estimate this afresh.")
  }

  estimate = earlier?.failures.first_where(it => it.slot == slot)?.own
    else fail calls.not_found("You gave no estimate of that in the last round.")
  chance.check_is_clear(estimate.chance, "chance")
  db.estimates.put(key, Private(tx.user_id, Submission { estimate }))
}
