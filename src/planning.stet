// What the Measures tab shows. Like the results, it's worked out afresh each time.
import server/backend { User }
import ../share/chance { Chance }
import ../share/fault_tree { FaultTree }
import ../share/measure { Measure }
import ./access
import ./analysis { Vote }
import ./leads
import ./plans { Candidate, Choice }
import ./results
import ./risk { Probabilities }
import ./state { SavedMeasure, State }

pub type Goal = leads.Goal
pub type Lead = leads.Lead

// `risk` is with this measure alone.
pub data ListedMeasure { key id: Text, measure: Measure, risk: F64 }

// What a set of measures would do. `own_risks` has one for each engineer who estimated everything.
pub data Trial { names: List<Text>, cost: Int, risk: F64, own_risks: List<F64> }

// If no set meets the target, `out_of_reach` has that of all the measures, which may be empty.
pub type Plan = not_needed | cheapest(Trial) | out_of_reach(Trial)

// `plan` is none if there's no target.
pub data Outlook { leads: List<Lead>, measures: List<ListedMeasure>, plan: Plan? }

export query of(user: User, db: State, id: Text) -> Outlook {
  basis = basis_of(db, user, id)
  Outlook {
    leads: leads.of(basis.tree, basis.medians, basis.target),
    measures: List.filled_by(basis.measures.size, place => ListedMeasure {
      id: basis.measures[place].id,
      measure: basis.measures[place].measure,
      risk: basis.risk_from(basis.medians, Choice {}.plus(place)),
    }),
    plan: basis.target.map(target => basis.plan(target)),
  }
}

// A ticked measure that has since been removed is left out.
export query try_out(user: User, db: State, id: Text, ticked_ids: List<Text>) -> Trial {
  basis = basis_of(db, user, id)
  var choice = Choice {}
  for place, it in basis.measures {
    if ticked_ids.has(it.id) { choice = choice.plus(place) }
  }

  basis.trial(choice)
}

// All that the tab's figures come from. `own` has the estimates of each engineer who gave them all.
data Basis {
  tree: FaultTree,
  target: Chance?,
  medians: Probabilities,
  own: List<Probabilities>,
  measures: List<SavedMeasure>,
  candidates: List<Candidate>,
}

fn basis_of(db: State, user: User, id: Str) -> Basis {
  (measures, saved) = (access.measures(db, user, id), access.assessment(db, user, id))
  given = results.opinions(db, user, id, saved)
  Basis {
    tree: saved.tree,
    target: saved.details.target.map(it => chance.of(it)),
    medians: analysis.medians_of(saved.tree, results.votes(given), saved.details.quorum)
      else panic("it has a final figure"),

    // The median of one estimate is that estimate.
    own: saved.panel.filter_map(engineer_id => {
      own_votes = results.votes(given.filter(it => it.engineer_id == engineer_id))
      analysis.medians_of(saved.tree, own_votes, 1)
    }),
    measures,
    candidates: measures.map(it => candidate_of(it)),
  }
}

fn candidate_of(saved: SavedMeasure) -> Candidate {
  chances = saved.measure.effects.map(it => Vote { slot: it.slot, chance: chance.of(it.chance) })
  Candidate { cost: saved.measure.cost, chances }
}

fn Basis.risk_from(self, before: Probabilities, choice: Choice) -> F64 {
  risk.of(@tree.top, plans.lowered(before, @candidates, choice))
}

fn Basis.trial(self, choice: Choice) -> Trial {
  var names = List<Text>()
  for place, it in @measures {
    if choice.has(place) { names.push(it.measure.name) }
  }

  Trial {
    names,
    cost: plans.cost_of(@candidates, choice),
    risk: @risk_from(@medians, choice),
    own_risks: @own.map(it => @risk_from(it, choice)),
  }
}

fn Basis.plan(self, target: Chance) -> Plan {
  if chance.is_within(risk.of(@tree.top, @medians), target) { return :not_needed }
  match plans.cheapest(@tree.top, @medians, @candidates, target) {
    some(choice) => :cheapest(@trial(choice))
    none => :out_of_reach(@trial(Choice { bits: u16((1 << @measures.size) - 1) }))
  }
}
