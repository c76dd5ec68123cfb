// What the Measures tab shows. Like the results, it's worked out afresh each time.
import server/backend { User }
import ../share/chance { Chance }
import ../share/fault_tree { FaultTree, max_failures }
import ../share/measure { Measure, max_measures }
import ./access
import ./analysis { FailureChance }
import ./called_for { is_revealed, saved_median }
import ./leads
import ./own_chances
import ./plans { Candidate, Choice }
import ./results
import ./risk { Probabilities }
import ./state { SavedMeasure, State }

pub type Goal = leads.Goal
pub type Lead = leads.Lead

// `risk` is with this measure alone.
pub data ListedMeasure { key id: Text, measure: Measure, risk: F64 }

// What a set of measures would do. `own_risks` has one for each engineer who estimated everything.
pub data Trial { names: List<Text>, cost: Int, risk: F64, own_risks: List<F64> }

// If no set meets the target, `out_of_reach` has that of all the measures, which may be empty.
pub type Plan = not_needed | cheapest(Trial) | out_of_reach(Trial)

// `plan` is none if there's no target.
pub data Outlook { leads: List<Lead>, measures: List<ListedMeasure>, plan: Plan? }

spec fn sees_final_figure(db: State, user: User, id: Str) -> Bool {
  its = db.assessments.row(id) else return false
  is_revealed(db, user, id, its) and called_for.has_enough(db, id, its)
}

export query of(user: User, db: State, id: Text) -> Outlook {
  claim succeeds == sees_final_figure(db, user, id)
  claim if succeeds { basis_of(db, user, id).calls_for(result.plan) }

  basis = basis_of(db, user, id)
  Outlook {
    leads: leads.of(basis.tree, basis.medians, basis.target),
    measures: List.filled_by(basis.measures.size, place => ListedMeasure {
      id: basis.measures[place].id,
      measure: basis.measures[place].measure,
      risk: basis.risk_from(basis.medians, Choice {}.plus(place)),
    }),
    plan: basis.target.map(target => basis.plan(target)),
  }
}

// A ticked measure that has since been removed is left out.
export query try_out(user: User, db: State, id: Text, ticked_ids: List<Text>) -> Trial {
  claim succeeds == sees_final_figure(db, user, id)

  basis = basis_of(db, user, id)
  basis.trial(basis.choice_of(ticked_ids))
}

// All that the tab's figures come from. `own` has the estimates of each engineer who gave them all.
pub type Basis {
  tree: FaultTree,
  target: Chance?,
  medians: Probabilities,
  own: List<Probabilities>,
  measures: List<SavedMeasure>,
  candidates: List<Candidate>,
}
  claim risk.are_probabilities(@medians) and every it in @own { risk.are_probabilities(it) }
  claim @candidates.size == @measures.size and @measures.size <= max_measures

// Whether this is the plan that should be shown.
spec fn Basis.calls_for(self, shown: Plan?) -> Bool {
  (some(target), some(plan)) = (@target, shown) else return @target is none and shown is none
  is_met = chance.is_within(risk.of(@tree.top, @medians), target)
  match plan {
    :not_needed => is_met
    :out_of_reach(_) =>
      not is_met and plans.is_cheapest(none, @tree.top, @medians, @candidates, target)
    :cheapest(sent) => not is_met and chance.is_within(sent.risk, target) and any choice: Choice {
      plans.is_cheapest(choice, @tree.top, @medians, @candidates, target)
        and sent.cost == plans.cost_of(@candidates, choice)
        and sent.risk == risk.of(@tree.top, plans.lowered(@medians, @candidates, choice))
    }
  }
}

pub fn basis_of(db: State, user: User, id: Str) -> Basis {
  claim succeeds == sees_final_figure(db, user, id)

  // It has the saved tree, target, medians and measures.
  claim if succeeds and db.assessments.row(id) is some(its) {
    result.tree == its.tree and result.target == its.details.target.map(it => chance.of(it))
  }

  claim if succeeds and db.assessments.row(id) is some(its) and its.tree.lists_each_once() {
    every slot in 0..max_failures { result.medians[slot] == saved_median(db, id, its, slot) }
  }

  claim if succeeds {
    result.measures == db.measures_of(id)
      and result.candidates == result.measures.map(it => candidate_of(it))
  }

  proof called_for.keys_tell_if_enough(db, id)
  (measures, saved) = (access.measures(db, user, id), access.assessment(db, user, id))
  given = results.opinions(db, user, id, saved)
  Basis {
    tree: saved.tree,
    target: saved.details.target_chance(),
    medians: analysis.medians_of(saved.tree, results.chances_in(given), saved.details.quorum)
      else panic("it has a final figure"),
    own: own_chances.of_panel(db, user, id, saved)
      .filter_map(it => analysis.own_probabilities(saved.tree, it)),
    measures,
    candidates: measures.map(it => candidate_of(it)),
  }
}

fn candidate_of(saved: SavedMeasure) -> Candidate {
  chances =
    saved.measure.effects.map(it => FailureChance { slot: it.slot, chance: chance.of(it.chance) })
  Candidate { cost: saved.measure.cost, chances }
}

fn Basis.choice_of(self, ids: [Text]) -> Choice {
  var choice = Choice {}
  for place, it in @measures {
    if ids.has(it.id) { choice = choice.plus(place) }
  }

  choice
}

fn Basis.risk_from(self, before: Probabilities, choice: Choice) -> F64 {
  proved require risk.are_probabilities(before)

  risk.of(@tree.top, plans.lowered(before, @candidates, choice))
}

fn Basis.trial(self, choice: Choice) -> Trial {
  var names = List<Text>()
  for place, it in @measures {
    if choice.has(place) { names.push(it.measure.name) }
  }

  Trial {
    names,
    cost: plans.cost_of(@candidates, choice),
    risk: @risk_from(@medians, choice),
    own_risks: @own.map(it => @risk_from(it, choice)),
  }
}

fn Basis.plan(self, target: Chance) -> Plan {
  proved require @target == target
  claim @calls_for(result)

  if chance.is_within(risk.of(@tree.top, @medians), target) { return :not_needed }
  match plans.cheapest(@tree.top, @medians, @candidates, target) {
    some(choice) => :cheapest(@trial(choice))
    none => :out_of_reach(@trial(Choice { bits: u16((1 << @measures.size) - 1) }))
  }
}
