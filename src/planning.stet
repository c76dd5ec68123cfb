// What the Measures tab shows. Like the results, it's worked out afresh each time.
import server/backend { User }
import ../share/chance
import ../share/measure { Measure }
import ./access
import ./analysis
import ./leads
import ./results
import ./state { State }

pub type Goal = leads.Goal
pub type Lead = leads.Lead

pub data ListedMeasure { key id: Text, measure: Measure }

pub data Outlook { leads: List<Lead>, measures: List<ListedMeasure> }

export query of(user: User, db: State, id: Text) -> Outlook {
  (measures, saved) = (access.measures(db, user, id), access.assessment(db, user, id))
  given = results.opinions(db, user, id, saved)
  medians = analysis.medians_of(saved.tree, results.votes(given), saved.details.quorum)
    else panic("it has a final figure")
  Outlook {
    leads: leads.of(saved.tree, medians, saved.details.target.map(it => chance.of(it))),
    measures: measures.map(it => ListedMeasure { id: it.id, measure: it.measure }),
  }
}
