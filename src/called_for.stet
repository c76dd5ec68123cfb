// What the saved estimates call for. Only claims use this, so keep it apart from the code that
// gathers them, or one slip would change both.
import server/backend { User }
import ../share/chance { Chance }
import ../share/fault_tree { Failure, Slot, Wording, max_failures }
import ./access
import ./account
import ./analysis { FailureChance }
import ./results { Opinion }
import ./risk { Probabilities }
import ./state { Assessment, EstimateKey, State }

// Each failure's estimates in turn, with one from each engineer on the panel who saved one.
pub spec fn saved_opinions(db: State, id: Str, saved: Assessment) -> [Opinion] {
  saved.tree.failures.flat_map(it => saved_opinions_on(db, id, saved, it.slot))
}

pub spec fn saved_opinions_on(db: State, id: Str, saved: Assessment, slot: Slot) -> [Opinion] {
  saved.panel.filter_map(engineer_id => saved_opinion(db, id, engineer_id, slot))
}

pub spec fn saved_opinion(db: State, id: Str, engineer_id: Str, slot: Slot) -> Opinion? {
  estimate = try access.saved_estimate(db, (id, engineer_id, slot))
  given = try chance.read(estimate.chance)
  engineer = account.name_of(db, engineer_id)
  Opinion { engineer_id, engineer, slot, chance: given, reasoning: estimate.reasoning }
}

// The chances that the panel saved for a failure, read straight from the store.
pub spec fn saved_chances(db: State, id: Str, saved: Assessment, slot: Int) -> [Chance] {
  saved.panel.filter_map(engineer_id => saved_chance(db, (id, engineer_id, slot)))
}

pub spec fn saved_chance(db: State, key: EstimateKey) -> Chance? {
  chance.read((try access.saved_estimate(db, key)).chance)
}

// The chances that one engineer saved, a failure at a time.
pub spec fn saved_chances_by(
  db: State,
  id: Str,
  saved: Assessment,
  engineer_id: Str,
) -> [FailureChance] {
  saved.tree.failures.filter_map(it => saved_chance_by(db, id, engineer_id, it.slot))
}

pub spec fn saved_chance_by(db: State, id: Str, engineer_id: Str, slot: Slot) -> FailureChance? {
  FailureChance { slot, chance: try saved_chance(db, (id, engineer_id, slot)) }
}

// Those of each engineer on the panel, in its order.
pub spec fn panel_chances(db: State, id: Str, saved: Assessment) -> [[FailureChance]] {
  saved.panel.map(it => saved_chances_by(db, id, saved, it))
}

// The median of a failure's saved chances, or 0 for a slot that has no failure.
pub spec fn saved_median(db: State, id: Str, saved: Assessment, slot: Int) -> F64 {
  chances = saved_chances(db, id, saved, slot)
  is_in_tree = saved.tree.failures.any(failure => failure.slot == slot)
  if is_in_tree and not chances.is_empty() {
    chance.probability(chance.middle_of(chances))
  } else {
    0.0
  }
}

// The median of the failure with this wording, if there's one that got enough estimates.
pub spec fn median_worded(db: State, id: Str, saved: Assessment, wording: Wording) -> Chance? {
  failure = try saved.tree.failures.first_where(it => it.wording == wording)
  chances = saved_chances(db, id, saved, failure.slot)
  if chances.size >= saved.details.quorum { chance.middle_of(chances) } else { none }
}

// A failure's median from the first of these rounds that has one for its wording.
pub spec fn first_median(
  db: State,
  rounds: [(Text, Assessment)],
  failure: Failure,
) -> FailureChance? {
  (id, saved) =
    try rounds.first_where(((it, its)) => median_worded(db, it, its, failure.wording) is not none)
  FailureChance { slot: failure.slot, chance: try median_worded(db, id, saved, failure.wording) }
}

pub spec fn has_enough(db: State, id: Str, saved: Assessment) -> Bool {
  every failure in saved.tree.failures {
    saved_chances(db, id, saved, failure.slot).size >= saved.details.quorum
  }
}

// Counting the estimates' keys is as good as reading them, to tell whether there's a final figure.
pub proof fn keys_tell_if_enough(db: State, id: Str) {
  claim db.has_final_figure(id)
    == (db.assessments.row(id) is some(its) and its.stage is :closed and has_enough(db, id, its))

  if db.assessments.row(id) is some(its) {
    prove every slot: Slot {
      saved_chances(db, id, its, slot).size
        == its.panel.count(it => db.estimates.has((id, it, slot)))
    } by {
      each_key_has_a_chance(db, id, its.panel, slot)
    }
  }
}

proof fn each_key_has_a_chance(db: State, id: Str, panel: [Text], slot: Int) {
  claim panel.filter_map(it => saved_chance(db, (id, it, slot))).size
    == panel.count(it => db.estimates.has((id, it, slot)))

  prove every it in panel {
    (saved_chance(db, (id, it, slot)) is not none) == db.estimates.has((id, it, slot))
  }
}

// Whether this is the figure that the saved estimates call for: none if any failure has too few,
// and otherwise the risk from their medians. It's for a tree that the store's rules would accept.
pub spec fn is_final_figure(figure: F64?, db: State, id: Str, saved: Assessment) -> Bool {
  if not saved.tree.lists_each_once() { return true }
  found = figure else return not has_enough(db, id, saved)
  has_enough(db, id, saved) and any medians: Probabilities {
    risk.is_risk_of(found, saved.tree.top, medians)
      and every slot in 0..max_failures { medians[slot] == saved_median(db, id, saved, slot) }
  }
}

// Whether each estimate belongs to the engineer in its key. The store's rules let no other be
// saved.
pub spec fn is_filed_by_owner(db: State) -> Bool {
  every key: EstimateKey {
    if db.estimates.row(key) is some(stored) { stored.owner == key.1 }
  }
}

// The failures that an engineer has saved no estimate of.
pub spec fn saved_gaps(db: State, id: Str, saved: Assessment, engineer_id: Str) -> [Slot] {
  saved.tree.failures
    .filter(it => not db.estimates.has((id, engineer_id, it.slot)))
    .map(it => it.slot)
}

// Whether this is exactly the risk from an engineer's saved estimates, of every failure.
pub spec fn is_own_answer(
  figure: F64,
  db: State,
  id: Str,
  saved: Assessment,
  engineer_id: Str,
) -> Bool {
  any own: Probabilities {
    risk.are_probabilities(own)
      and figure == risk.of(saved.tree.top, own)
      and every slot in 0..max_failures {
        if saved.tree.failures.any(failure => failure.slot == slot) {
          saved_chance(db, (id, engineer_id, slot)) is some(given)
            and identical(own[slot], chance.probability(given))
        } else {
          identical(own[slot], 0.0)
        }
      }
  }
}

// Whether these are an engineer's saved estimates, and all of them.
pub spec fn are_own_chances(
  chances: [FailureChance],
  db: State,
  id: Str,
  saved: Assessment,
  engineer_id: Str,
) -> Bool {
  (every it in chances { saved_chance(db, (id, engineer_id, it.slot)) == it.chance })
    and every failure in saved.tree.failures {
      db.estimates.has((id, engineer_id, failure.slot))
        == (any it in chances { it.slot == failure.slot })
    }
}

// An engineer's saved chances give their own answer, which they have if they left no gap.
pub proof fn gives_own_answer(
  chances: [FailureChance],
  db: State,
  id: Str,
  saved: Assessment,
  engineer_id: Str,
) {
  require are_own_chances(chances, db, id, saved, engineer_id)
  claim (analysis.own_risk(saved.tree, chances) is not none)
    == saved_gaps(db, id, saved, engineer_id).is_empty()
  claim if analysis.own_risk(saved.tree, chances) is some(figure) {
    is_own_answer(figure, db, id, saved, engineer_id)
  }
}

// Whether this is the closed assessment that's saved under `id`, and the user may see it.
pub spec fn is_revealed(db: State, user: User, id: Str, saved: Assessment) -> Bool {
  db.assessments.row(id) == saved and saved.stage is :closed and access.is_in_audience(user, saved)
}
