// What a closed assessment shows. It's worked out afresh each time, from rows that can't change.
import server/backend { User }
import ../share/chance { Chance }
import ../share/combinations
import ../share/fault_tree { Combination, FaultTree, Slot }
import ./access
import ./account
import ./analysis { Answer, FailureChance }
import ./called_for {
  is_final_figure, is_own_answer, is_revealed, saved_chances, saved_gaps, saved_opinions,
  saved_opinions_on,
}
import ./own_chances
import ./risk
import ./state { Assessment, State }

pub type Spread = analysis.Spread
pub type Swing = analysis.Swing

pub data Opinion { engineer_id: Text, engineer: Text, slot: Slot, chance: Chance, reasoning: Text }

// `spread` is none if there are too few opinions, which are listed lowest first.
pub data FailureResult { key slot: Slot, spread: Spread?, opinions: List<Opinion> }

// `chance` is none while there's no final figure.
pub data ListedCombination { combination: Combination, chance: F64? }

pub data OwnFigure { key engineer_id: Text, engineer: Text, risk: F64? }

// The final figure, and whatever else would stand in for one.
pub data Figures {
  risk: F64,
  swings: List<Swing>,
  gate_risks: Map<Int, F64>,
  own_figures: List<OwnFigure>,
}

// `figures` is none if any failure has too few estimates.
pub data Results {
  failures: List<FailureResult>,
  combinations: List<ListedCombination>,
  figures: Figures?,
}

spec fn is_fewest_first(listed: [ListedCombination]) -> Bool {
  every i in 1..listed.size {
    listed[i - 1].combination.size() <= listed[i].combination.size()
  }
}

spec fn are_own_figures(listed: [OwnFigure], db: State, id: Str, saved: Assessment) -> Bool {
  listed.map(it => it.engineer_id) == saved.panel and every it in listed {
    if saved_gaps(db, id, saved, it.engineer_id).is_empty() {
      it.risk is some(figure) and is_own_answer(figure, db, id, saved, it.engineer_id)
    } else {
      it.risk is none
    }
  }
}

// Gives none until the assessment has closed.
export query of(user: User, db: State, id: Text) -> Results? {
  // What's sent has a final figure exactly when every failure in it has a median.
  claim if succeeds and result is some(sent) {
    (sent.figures is not none) == (every failure in sent.failures { failure.spread is not none })
  }

  // All who may see a closed assessment get its results, and nobody gets them sooner.
  claim (succeeds and result is not none)
    == (db.assessments.row(id) is some(its) and is_revealed(db, user, id, its))

  claim if succeeds and result is some(sent) and db.assessments.row(id) is some(its) {
    is_final_figure(sent.figures?.risk, db, id, its)
  }

  // Each failure has one disagreement, and the largest is first.
  claim if succeeds and result?.figures is some(sent) and db.assessments.row(id) is some(its) {
    is_permutation(sent.swings.map(it => it.slot), its.tree.failures.map(it => it.slot))
      and analysis.is_largest_first(sent.swings)
  }

  // Everyone on the panel who estimated everything is given the risk from just their own estimates.
  claim if succeeds and result?.figures is some(sent) and db.assessments.row(id) is some(its) {
    are_own_figures(sent.own_figures, db, id, its)
  }

  // Each failure is shown with the lowest, the median and the highest of its own estimates.
  claim if succeeds and result is some(sent) and db.assessments.row(id) is some(its) {
    sent.failures.map(it => it.slot) == its.tree.failures.map(it => it.slot)
      and every failure in sent.failures {
        if its.tree.lists_each_once() and failure.spread is some(spread) {
          spread.describes(saved_chances(db, id, its, failure.slot))
        }
      }
  }

  // The combinations that are sent are those that the search finds, each once and shortest first.
  claim if succeeds and result is some(sent) and db.assessments.row(id) is some(its) {
    is_permutation(sent.combinations.map(it => it.combination), combinations.smallest(its.tree.top))
      and is_fewest_first(sent.combinations)
  }

  saved = access.assessment(db, user, id)
  if saved.stage is not :closed { return none }

  (given, quorum) = (opinions(db, user, id, saved), saved.details.quorum)
  answer = analysis.answer(saved.tree, chances_in(given), quorum)
  Results {
    failures: saved.tree.failures.map(failure => FailureResult {
      slot: failure.slot,
      spread: analysis.spread(chances_in(given), failure.slot, quorum),
      opinions: given.filter(it => it.slot == failure.slot).sorted_by(it => it.chance),
    }),
    combinations: listed_combinations(saved.tree, answer),
    figures: answer.map(found => Figures {
      risk: found.risk,
      swings: found.swings,
      gate_risks: found.gate_risks,
      own_figures: own_figures(db, id, saved, own_chances.of_panel(db, user, id, saved)),
    }),
  }
}

// Just the overall risk, for a list of many assessments.
pub fn final_figure(db: State, user: User, id: Str, saved: Assessment) -> F64? {
  proved require db.assessments.row(id) == saved, access.is_in_audience(user, saved)
  claim if saved.stage is :closed { is_final_figure(result, db, id, saved) } else { result is none }

  if saved.stage is not :closed { return none }
  given = chances_in(opinions(db, user, id, saved))
  risk.of(saved.tree.top, try analysis.medians_of(saved.tree, given, saved.details.quorum))
}

// All of a closed assessment's estimates, a failure at a time.
pub fn opinions(db: State, user: User, id: Str, saved: Assessment) -> List<Opinion> {
  proved require is_revealed(db, user, id, saved)

  // Each saved estimate is gathered exactly once, under its author's name, and nothing else is.
  claim identical(result, saved_opinions(db, id, saved))

  // So each failure gets just the chances that were saved for it.
  claim if saved.tree.lists_each_once() {
    every failure in saved.tree.failures {
      analysis.chances_of(chances_in(result), failure.slot)
        == saved_chances(db, id, saved, failure.slot)
    }
  }

  var found = List<Opinion>()
  for at, failure in saved.tree.failures {
    spec done = saved.tree.failures[..at]

    invariant identical(found, done.flat_map(it => saved_opinions_on(db, id, saved, it.slot)))
    invariant every slot: Slot {
      if saved.tree.lists_each_once() {
        analysis.chances_of(chances_in(found), slot)
          == if done.any(it => it.slot == slot) { saved_chances(db, id, saved, slot) } else { [] }
      }
    }

    more = opinions_on(db, user, id, saved, failure.slot)
    proof joins(found, more, failure.slot)
    found.append(more)
  }

  found
}

proof fn joins(found: [Opinion], more: [Opinion], slot: Slot) {
  require every it in more { it.slot == slot }
  claim every other: Slot {
    analysis.chances_of(
      (found + more).map(it => FailureChance { slot: it.slot, chance: it.chance }),
      other,
    )
      == analysis.chances_of(
        found.map(it => FailureChance { slot: it.slot, chance: it.chance }),
        other,
      ) + if other == slot { more.map(it => it.chance) } else { [] }
  }
}

pub fn opinions_on(db: State, user: User, id: Str, saved: Assessment, slot: Slot) -> List<Opinion> {
  proved require is_revealed(db, user, id, saved)
  claim identical(result, saved_opinions_on(db, id, saved, slot))
  claim result.map(it => it.chance) == saved_chances(db, id, saved, slot)
  claim every it in result { it.slot == slot }

  var found = List<Opinion>()
  for engineer_id in saved.panel {
    estimate = access.estimate(db, user, (id, engineer_id, slot)) else continue
    found.push(Opinion {
      engineer_id,
      engineer: account.name_of(db, engineer_id),
      slot,
      chance: chance.of(estimate.chance),
      reasoning: estimate.reasoning,
    })
  }

  found
}

pub fn chances_in(given: [Opinion]) -> List<FailureChance> {
  given.map(it => FailureChance { slot: it.slot, chance: it.chance })
}

// Those with the fewest failures come first, and of those, the likeliest.
fn listed_combinations(tree: FaultTree, answer: Answer?) -> List<ListedCombination> {
  claim is_permutation(result.map(it => it.combination), combinations.smallest(tree.top))
  claim is_fewest_first(result)
  claim every it in result { (it.chance is none) == (answer is none) }

  listed = combinations.smallest(tree.top).map(combination => ListedCombination {
    combination,
    chance: answer.map(found => found.chance_of(combination)),
  })

  listed.sorted_by(it => (it.combination.size(), (-(it.chance else 0.0)).ordered_bits()))
}

// `own` has each engineer's chances, in the panel's order.
pub fn own_figures(
  db: State,
  id: Str,
  saved: Assessment,
  own: [List<FailureChance>],
) -> List<OwnFigure> {
  proved require identical(own, called_for.panel_chances(db, id, saved))
  claim are_own_figures(result, db, id, saved)

  prove every at, it in saved.panel { called_for.are_own_chances(own[at], db, id, saved, it) }

  List.filled_by(saved.panel.size, at => OwnFigure {
    engineer_id: saved.panel[at],
    engineer: account.name_of(db, saved.panel[at]),
    risk: analysis.own_risk(saved.tree, own[at]),
  })
}
