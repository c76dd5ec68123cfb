// What a closed assessment shows. It's worked out afresh each time, from rows that can't change.
import server/backend { User }
import ../share/chance { Chance }
import ../share/combinations
import ../share/fault_tree { Combination, FaultTree, Slot }
import ./access
import ./account
import ./analysis { Answer, Vote }
import ./risk
import ./state { Assessment, State }

pub type Spread = analysis.Spread
pub type Swing = analysis.Swing

pub data Opinion { engineer_id: Text, engineer: Text, slot: Slot, chance: Chance, reasoning: Text }

// `spread` is none if there are too few opinions, which are listed lowest first.
pub data FailureResult { key slot: Slot, spread: Spread?, opinions: List<Opinion> }

// `chance` is none while there's no final figure.
pub data ListedCombination { combination: Combination, chance: F64? }

pub data OwnFigure { key engineer_id: Text, engineer: Text, risk: F64? }

// The final figure, and whatever else would stand in for one.
pub data Figures {
  risk: F64,
  swings: List<Swing>,
  gate_risks: Map<Int, F64>,
  own_figures: List<OwnFigure>,
}

// `figures` is none if any failure has too few estimates.
pub data Results {
  failures: List<FailureResult>,
  combinations: List<ListedCombination>,
  figures: Figures?,
}

// Gives none until the assessment has closed.
export query of(user: User, db: State, id: Text) -> Results? {
  // What's sent has a final figure exactly when every failure in it has a median.
  claim if succeeds and result is some(sent) {
    (sent.figures is not none) == (every failure in sent.failures { failure.spread is not none })
  }

  saved = access.assessment(db, user, id)
  if saved.stage is not :closed { return none }

  (given, quorum) = (opinions(db, user, id, saved), saved.details.quorum)
  answer = analysis.answer(saved.tree, votes(given), quorum)
  Results {
    failures: saved.tree.failures.map(failure => FailureResult {
      slot: failure.slot,
      spread: analysis.spread(votes(given), failure.slot, quorum),
      opinions: given.filter(it => it.slot == failure.slot).sorted_by(it => it.chance),
    }),
    combinations: listed_combinations(saved.tree, answer),
    figures: answer.map(found => Figures {
      risk: found.risk,
      swings: found.swings,
      gate_risks: found.gate_risks,
      own_figures: own_figures(db, saved, given),
    }),
  }
}

// Just the overall risk, for a list of many assessments.
pub fn final_figure(db: State, user: User, id: Str, saved: Assessment) -> F64? {
  if saved.stage is not :closed { return none }
  given = votes(opinions(db, user, id, saved))
  risk.of(saved.tree.top, try analysis.medians_of(saved.tree, given, saved.details.quorum))
}

// All the estimates that the user may see.
pub fn opinions(db: State, user: User, id: Str, saved: Assessment) -> List<Opinion> {
  var found = List<Opinion>()
  for failure in saved.tree.failures {
    for engineer_id in saved.panel {
      estimate = access.estimate(db, user, (id, engineer_id, failure.slot)) else continue
      found.push(Opinion {
        engineer_id,
        engineer: account.name_of(db, engineer_id),
        slot: failure.slot,
        chance: chance.of(estimate.chance),
        reasoning: estimate.reasoning,
      })
    }
  }

  found
}

fn votes(given: [Opinion]) -> List<Vote> {
  given.map(it => Vote { slot: it.slot, chance: it.chance })
}

// Those with the fewest failures come first, and of those, the likeliest.
fn listed_combinations(tree: FaultTree, answer: Answer?) -> List<ListedCombination> {
  listed = combinations.smallest(tree.top).map(combination => ListedCombination {
    combination,
    chance: answer.map(found => found.chance_of(combination)),
  })

  listed.sorted_by(it => (it.combination.size(), (-(it.chance else 0.0)).ordered_bits()))
}

fn own_figures(db: State, saved: Assessment, given: [Opinion]) -> List<OwnFigure> {
  saved.panel.map(engineer_id => OwnFigure {
    engineer_id,
    engineer: account.name_of(db, engineer_id),
    risk: analysis.own_risk(saved.tree, votes(given.filter(it => it.engineer_id == engineer_id))),
  })
}
