// The top of the results: the overall risk, or why there's none.
import icons { Icon }
import ../../share/chance
import ../../share/figures
import ../../src/assessments { Overview }
import ../../src/results { Figures, Results }
import ../../src/rounds { LastRound }
import ./risk_facts { Fact, OwnAnswers, TargetBadge }

pub view Verdict(overview: Overview, answer: Figures, last_round: LastRound?) {
  own_risks = answer.own_figures.filter_map(it => it.risk)

  <div class="verdict">
    <div class="headline">
      <h2>{overview.tree.top.heading.name}</h2>
      <p class="figure">{figures.one_in(answer.risk)}</p>
      <p class="in-full">
        "{figures.percent(answer.risk)} in one closure, from the median estimates"
      </p>
    </div>
    <dl>
      if overview.details.target_chance() is some(target) {
        <Fact label="Target">
          {chance.one_in(target)}
          <TargetBadge risk={answer.risk} target={target}/>
        </Fact>
      }
      if last_round is some(last) and last.risk is some(earlier) {
        label = if last.is_same_question {
          "Last round"
        } else {
          "Last round, on a different question"
        }
        <Fact label={label}>{figures.one_in(earlier)}</Fact>
      }
      <OwnAnswers risks={own_risks}/>
    </dl>
  </div>
}

pub view Blocked(overview: Overview, results: Results) {
  quorum = overview.details.quorum

  <div class="alert warning blocked">
    <Icon name={icons.triangle_alert}/>
    <div class="stack">
      <h2>"There's no final figure"</h2>
      <p>"Each failure needed {quorum} estimates, and these got too few:"</p>
      <ul>
        for failure in results.failures if failure.spread is none {
          <li>"{overview.tree.name_of(failure.slot)}: {failure.opinions.size} of {quorum}"</li>
        }
      </ul>
      <p>"The chair can start another round to fill the gaps."</p>
    </div>
  </div>
}
