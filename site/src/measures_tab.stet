// What could be done about a closed assessment's risk.
import ../../src/assessments { Overview }
import ../../src/planning
import ./lead_table { LeadTable }

// This makes its own query, so that the other tabs don't wait for it.
pub view MeasuresTab(overview: Overview) {
  live outlook = Server.planning.of(overview.id)

  if @outlook is some(outlook) {
    <LeadTable tree={overview.tree} leads={outlook.leads}/>
  } else if @outlook.failure is some(failure) {
    <p class="alert danger">{failure.message}</p>
  } else {
    <p class="muted">"Working it out…"</p>
  }
}
