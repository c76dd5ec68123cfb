// The top of the results: the overall risk, or why there's none.
import icons { Icon }
import ../../share/chance { Chance }
import ../../share/figures
import ../../src/assessments { Overview }
import ../../src/planning { Trial }
import ../../src/results { Figures, Results }
import ../../src/rounds { LastRound }

pub view Verdict(overview: Overview, answer: Figures, last_round: LastRound?) {
  own_risks = answer.own_figures.filter_map(it => it.risk)

  <div class="verdict">
    <div class="headline">
      <h2>{overview.tree.top.heading.name}</h2>
      <p class="figure">{figures.one_in(answer.risk)}</p>
      <p class="in-full">
        "{figures.percent(answer.risk)} in one closure, from the median estimates"
      </p>
    </div>
    <dl>
      if overview.details.target_chance() is some(target) {
        <div>
          <dt>"Target"</dt>
          <dd>
            {chance.one_in(target)}
            <TargetBadge risk={answer.risk} target={target}/>
          </dd>
        </div>
      }
      if last_round is some(last) and last.risk is some(earlier) {
        <div>
          <dt>
            if last.is_same_question { "Last round" } else { "Last round, on a different question" }
          </dt>
          <dd>{figures.one_in(earlier)}</dd>
        </div>
      }
      <OwnAnswers risks={own_risks}/>
    </dl>
  </div>
}

// What a set of measures would cost, and what the verdict would be with it.
pub view TrialFigures(trial: Trial, target: Chance?) {
  <dl class="trial">
    <div><dt>"Cost"</dt><dd>{trial.cost.with_commas()}</dd></div>
    <div>
      <dt>"Risk"</dt>
      <dd>
        {figures.one_in(trial.risk)}
        if target is some(limit) { <TargetBadge risk={trial.risk} target={limit}/> }
      </dd>
    </div>
    <OwnAnswers risks={trial.own_risks}/>
    if target is some(limit) and not trial.own_risks.is_empty() {
      <div>
        <dt>"Own answers that meet the target"</dt>
        <dd>
          "{trial.own_risks.count(it => chance.is_within(it, limit))} of {trial.own_risks.size}"
        </dd>
      </div>
    }
  </dl>
}

view TargetBadge(risk: F64, target: Chance) {
  if chance.is_within(risk, target) {
    <span class="badge success">"Met"</span>
  } else {
    <span class="badge danger">"Not met"</span>
  }
}

// An entry for a list of figures, or nothing if nobody estimated everything.
view OwnAnswers(risks: List<F64>) {
  if risks.min_by(it => it.ordered_bits()) is some(lowest)
      and risks.max_by(it => it.ordered_bits()) is some(highest) {
    <div>
      <dt>"Own answers of the {risks.size} who estimated everything"</dt>
      <dd>{figures.range(lowest, highest)}</dd>
    </div>
  }
}

pub view Blocked(overview: Overview, results: Results) {
  quorum = overview.details.quorum

  <div class="alert warning blocked">
    <Icon name={icons.triangle_alert}/>
    <div class="stack">
      <h2>"There's no final figure"</h2>
      <p>"Each failure needed {quorum} estimates, and these got too few:"</p>
      <ul>
        for failure in results.failures if failure.spread is none {
          <li>"{overview.tree.name_of(failure.slot)}: {failure.opinions.size} of {quorum}"</li>
        }
      </ul>
      <p>"The chair can start another round to fill the gaps."</p>
    </div>
  </div>
}
