// What a set of measures would cost, and the risk that it would leave.
import ../../share/chance { Chance }
import ../../share/figures
import ../../src/planning { Trial }
import ./risk_facts { Fact, OwnAnswers, TargetBadge }

pub view TrialFigures(trial: Trial, target: Chance?) {
  <dl class="trial">
    <Fact label="Cost">{trial.cost.with_commas()}</Fact>
    <Fact label="Risk">
      {figures.one_in(trial.risk)}
      if target is some(limit) { <TargetBadge risk={trial.risk} target={limit}/> }
    </Fact>
    <OwnAnswers risks={trial.own_risks}/>
    if target is some(limit) and not trial.own_risks.is_empty() {
      <Fact label="Own answers that meet the target">
        "{trial.own_risks.count(it => chance.is_within(it, limit))} of {trial.own_risks.size}"
      </Fact>
    }
  </dl>
}
