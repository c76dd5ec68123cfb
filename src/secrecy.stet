// Proves that no query gives away a sealed estimate. Each `hidden_from` function makes a query,
// swaps an estimate that's sealed from the user for another, and claims that the query then ends
// just as it did. test/secrecy.sh asks for one for each new query. Nothing calls this code.
import server/backend { User }
import server/private_rows { Private }
import ../share/fault_tree { Failure, Slot, Wording }
import ./access
import ./account
import ./assessments
import ./called_for {
  first_median, is_revealed, median_worded, panel_chances, saved_chance, saved_chance_by,
  saved_chances_by, saved_chances, saved_opinion, saved_opinions, saved_opinions_on,
}
import ./estimates
import ./own_chances
import ./planning
import ./results
import ./rounds
import ./so_far
import ./spreadsheet
import ./state { Assessment, EstimateKey, State, Submission }

// Any saved estimate, and any other chance and reasoning that its author might have given.
pub data Swap { key: EstimateKey, other: Submission }

pub type Verdict = ProofOnly<Bool>

// A refusal could give a secret away too, so it's compared like any reply.
type Outcome<T, E> = replied(T) | refused(E)

fn outcome<T, E>(call: fn() -> T fails E) -> Outcome<T, E> {
  :replied(call() catch refusal { return :refused(refusal) })
}

// Puts another estimate in the place of one that's sealed from the user, or returns false.
fn swap_sealed(edit db: State, user: User, swap: Swap) -> Bool {
  // It swaps any estimate of someone else's, unless its assessment has closed.
  claim result
    == ((old db).estimates.row(swap.key) is some(it)
      and it.owner != user.id
      and (old db).assessments.row(swap.key.0)?.stage != :closed)
  claim if result { access.saved_estimate(db, swap.key) == swap.other.estimate }

  // The rest say what stays the same, for the proofs below.
  claim identical(db.names, old db.names) and identical(db.assessments, old db.assessments)
  claim identical(db.measures, old db.measures)
  claim every id: Text {
    if db.assessments.row(id) is some(its) and its.stage is :closed {
      identical(saved_opinions(db, id, its), saved_opinions(old db, id, its))
        and identical(panel_chances(db, id, its), panel_chances(old db, id, its))
    }
  } by {
    if db.assessments.row(id) is some(its) and its.stage is :closed {
      same_opinions(db, old db, id, its)
      same_panel_chances(db, old db, id, its)
    }
  }

  claim every it: EstimateKey {
    if db.assessments.row(it.0)?.stage == :closed {
      identical(db.estimates.row(it), (old db).estimates.row(it))
    }
  }

  claim every it: EstimateKey { db.estimates.has(it) == (old db).estimates.has(it) }
  claim every id: Text { db.has_final_figure(id) == (old db).has_final_figure(id) }
  claim every it: EstimateKey {
    identical(access.estimate(db, user, it), access.estimate(old db, user, it))
  }

  claim every id: Text {
    db.estimates.count_under(id) == (old db).estimates.count_under(id)
  }

  claim every id: Text {
    every engineer_id: Text {
      db.estimate_count(id, engineer_id) == (old db).estimate_count(id, engineer_id)
    }
  }

  Swap { key, other } = swap
  owner = db.estimates.get(key)?.owner else return false
  if owner == user.id or db.assessments.get(key.0)?.stage == :closed { return false }
  db.estimates.put(key, Private(owner, other))
  true
}

pub fn hidden_from_name(edit db: State, user: User, swap: Swap) -> Verdict fails nothing {
  claim result

  before = outcome(() => account.my_name(user, db))
  if not swap_sealed(edit db, user, swap) { return proof_only(true) }
  after = outcome(() => account.my_name(user, db))
  proof_only(identical(before, after))
}

pub fn hidden_from_list(edit db: State, user: User, swap: Swap) -> Verdict fails nothing {
  claim result

  before = outcome(() => assessments.list(user, db))
  spec earlier = db
  if not swap_sealed(edit db, user, swap) { return proof_only(true) }
  prove identical(access.assessments(db, user), access.assessments(earlier, user))
  prove every (id, its) in access.assessments(db, user) {
    identical(results.final_figure(db, user, id, its), results.final_figure(earlier, user, id, its))
  }

  after = outcome(() => assessments.list(user, db))
  proof_only(identical(before, after))
}

pub fn hidden_from_overview(edit db: State, user: User, id: Text, swap: Swap) -> Verdict
    fails nothing {
  claim result

  before = outcome(() => assessments.overview(user, db, id))
  if not swap_sealed(edit db, user, swap) { return proof_only(true) }
  after = outcome(() => assessments.overview(user, db, id))
  proof_only(identical(before, after))
}

pub fn hidden_from_mine(edit db: State, user: User, id: Text, swap: Swap) -> Verdict fails nothing {
  claim result

  before = outcome(() => estimates.mine(user, db, id))
  if not swap_sealed(edit db, user, swap) { return proof_only(true) }
  after = outcome(() => estimates.mine(user, db, id))
  proof_only(identical(before, after))
}

pub fn hidden_from_so_far(edit db: State, user: User, id: Text, swap: Swap) -> Verdict
    fails nothing {
  claim result

  before = outcome(() => so_far.of(user, db, id))
  spec earlier = db
  if not swap_sealed(edit db, user, swap) { return proof_only(true) }

  if db.assessments.get(id) is some(its) {
    prove identical(
      own_chances.of(db, user, id, its, user.id),
      own_chances.of(earlier, user, id, its, user.id),
    )
    rounds = so_far.rounds_to_fill_from(db, user, its)
    proof same_fills(
      db,
      earlier,
      user,
      rounds,
      so_far.gaps_in(its.tree, own_chances.of(db, user, id, its, user.id)),
    )
  }

  after = outcome(() => so_far.of(user, db, id))
  proof_only(identical(before, after))
}

pub fn hidden_from_progress(edit db: State, user: User, id: Text, swap: Swap) -> Verdict
    fails nothing {
  claim result

  before = outcome(() => estimates.progress(user, db, id))
  spec earlier = db
  if not swap_sealed(edit db, user, swap) { return proof_only(true) }
  prove if db.assessments.row(id) is some(its) {
    identical(
      estimates.progress_of(db, id, its).per_failure,
      estimates.progress_of(earlier, id, its).per_failure,
    )
  }

  after = outcome(() => estimates.progress(user, db, id))
  proof_only(identical(before, after))
}

pub fn hidden_from_results(edit db: State, user: User, id: Text, swap: Swap) -> Verdict
    fails nothing {
  claim result

  before = outcome(() => results.of(user, db, id))
  spec earlier = db
  if not swap_sealed(edit db, user, swap) { return proof_only(true) }
  prove if db.assessments.row(id) is some(its) and is_revealed(db, user, id, its) {
    identical(
      results.own_figures(db, id, its, own_chances.of_panel(db, user, id, its)),
      results.own_figures(earlier, id, its, own_chances.of_panel(earlier, user, id, its)),
    )
  }

  after = outcome(() => results.of(user, db, id))
  proof_only(identical(before, after))
}

pub fn hidden_from_last(edit db: State, user: User, id: Text, swap: Swap) -> Verdict fails nothing {
  claim result

  before = outcome(() => rounds.last(user, db, id))
  if not swap_sealed(edit db, user, swap) { return proof_only(true) }
  after = outcome(() => rounds.last(user, db, id))
  proof_only(identical(before, after))
}

pub fn hidden_from_csv(edit db: State, user: User, id: Text, swap: Swap) -> Verdict fails nothing {
  claim result

  before = outcome(() => spreadsheet.estimates(user, db, id))
  if not swap_sealed(edit db, user, swap) { return proof_only(true) }
  after = outcome(() => spreadsheet.estimates(user, db, id))
  proof_only(identical(before, after))
}

pub fn hidden_from_outlook(edit db: State, user: User, id: Text, swap: Swap) -> Verdict
    fails nothing {
  claim result

  before = outcome(() => planning.of(user, db, id))
  basis = outcome(() => planning.basis_of(db, user, id))
  if not swap_sealed(edit db, user, swap) { return proof_only(true) }
  basis_after = outcome(() => planning.basis_of(db, user, id))
  prove identical(basis, basis_after)
  after = outcome(() => planning.of(user, db, id))
  proof_only(identical(before, after))
}

pub fn hidden_from_trial(
  edit db: State,
  user: User,
  id: Text,
  ticked_ids: List<Text>,
  swap: Swap,
) -> Verdict fails nothing {
  claim result

  before = outcome(() => planning.try_out(user, db, id, ticked_ids))
  basis = outcome(() => planning.basis_of(db, user, id))
  if not swap_sealed(edit db, user, swap) { return proof_only(true) }
  basis_after = outcome(() => planning.basis_of(db, user, id))
  prove identical(basis, basis_after)
  after = outcome(() => planning.try_out(user, db, id, ticked_ids))
  proof_only(identical(before, after))
}

proof fn same_opinions(one: State, other: State, id: Str, saved: Assessment) {
  require identical(one.names, other.names)
  require every key: EstimateKey {
    if key.0 == id { identical(one.estimates.row(key), other.estimates.row(key)) }
  }

  claim identical(saved_opinions(one, id, saved), saved_opinions(other, id, saved))

  prove every slot: Slot {
    every it in saved.panel {
      identical(saved_opinion(one, id, it, slot), saved_opinion(other, id, it, slot))
    }
  }

  prove every slot: Slot {
    identical(saved_opinions_on(one, id, saved, slot), saved_opinions_on(other, id, saved, slot))
  }
}

proof fn same_panel_chances(one: State, other: State, id: Str, saved: Assessment) {
  require every key: EstimateKey {
    if key.0 == id { identical(one.estimates.row(key), other.estimates.row(key)) }
  }

  claim identical(panel_chances(one, id, saved), panel_chances(other, id, saved))

  prove every it in saved.panel {
    identical(saved_chances_by(one, id, saved, it), saved_chances_by(other, id, saved, it))
  } by {
    same_chances_by(one, other, id, saved, it)
  }
}

proof fn same_chances_by(one: State, other: State, id: Str, saved: Assessment, engineer_id: Str) {
  require every key: EstimateKey {
    if key.0 == id { identical(one.estimates.row(key), other.estimates.row(key)) }
  }

  claim identical(
    saved_chances_by(one, id, saved, engineer_id),
    saved_chances_by(other, id, saved, engineer_id),
  )

  prove every slot: Slot {
    identical(
      saved_chance_by(one, id, engineer_id, slot),
      saved_chance_by(other, id, engineer_id, slot),
    )
  }
}

proof fn same_fills(
  one: State,
  other: State,
  user: User,
  rounds: [(Text, Assessment)],
  gaps: [Failure],
) {
  require every (id, its) in rounds {
    is_revealed(one, user, id, its)
      and is_revealed(other, user, id, its)
      and every key: EstimateKey {
        if key.0 == id { identical(one.estimates.row(key), other.estimates.row(key)) }
      }
  }

  claim identical(
    so_far.fills_for(one, user, rounds, gaps),
    so_far.fills_for(other, user, rounds, gaps),
  )

  prove every (id, its) in rounds {
    every wording: Wording {
      median_worded(one, id, its, wording) == median_worded(other, id, its, wording)
    }
  } by {
    same_medians(one, other, id, its)
  }

  prove every gap in gaps {
    identical(first_median(one, rounds, gap), first_median(other, rounds, gap))
  }

  if not gaps.is_empty() { same_fills(one, other, user, rounds, gaps[1..]) }
}

proof fn same_medians(one: State, other: State, id: Str, saved: Assessment) {
  require every key: EstimateKey {
    if key.0 == id { identical(one.estimates.row(key), other.estimates.row(key)) }
  }

  claim every wording: Wording {
    median_worded(one, id, saved, wording) == median_worded(other, id, saved, wording)
  }

  prove every slot: Slot {
    every it in saved.panel {
      identical(saved_chance(one, (id, it, slot)), saved_chance(other, (id, it, slot)))
    }
  }

  prove every slot: Slot {
    identical(saved_chances(one, id, saved, slot), saved_chances(other, id, saved, slot))
  }
}
