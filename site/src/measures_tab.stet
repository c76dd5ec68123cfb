// What could be done about a closed assessment's risk.
import ../../share/chance { Chance }
import ../../src/assessments { Overview }
import ../../src/planning { Plan, Trial }
import ../../src/results { Results }
import ./lead_table { LeadTable }
import ./measure_table { MeasureTable }
import ./trial_figures { TrialFigures }

// This makes its own query, so that the other tabs don't wait for it.
pub view MeasuresTab(overview: Overview, results: Results) {
  live outlook = Server.planning.of(overview.id)
  live target = overview.details.target_chance()

  if @outlook is some(outlook) {
    if outlook.plan is some(plan) and @target is some(target) {
      <PlanCard plan={plan} target={target}/>
    }
    <LeadTable tree={overview.tree} leads={outlook.leads}/>
    <MeasureTable
      overview={overview}
      failures={results.failures}
      listed={outlook.measures}
      target={@target}
    />
  } else if @outlook.failure is some(failure) {
    <p class="alert danger">{failure.message}</p>
  } else {
    <p class="muted">"Working it out…"</p>
  }
}

view PlanCard(plan: Plan, target: Chance) {
  goal = "the target of {chance.one_in(target)}"

  <div class="card stack plan">
    <h2>"The cheapest plan"</h2>
    match plan {
      :not_needed => <p>"No measure is needed, since {goal} is already met."</p>
      :cheapest(trial) => {
        <p>"This is the cheapest set of measures that meets {goal}:"</p>
        <PlannedSet trial={trial} target={target}/>
      }
      :out_of_reach(trial) => if trial.names.is_empty() {
        <p>"No set of measures meets {goal}, since there are none yet."</p>
      } else {
        <p>"No set of measures meets {goal}. Here are all of them together:"</p>
        <PlannedSet trial={trial} target={target}/>
      }
    }
  </div>
}

view PlannedSet(trial: Trial, target: Chance) {
  <ul>
    for name in trial.names { <li>{name}</li> }
  </ul>
  <TrialFigures trial={trial} target={target}/>
}
