// The disagreements that move the answer most, as a bar for each failure.
import ../../share/chance { Chance }
import ../../share/figures
import ../../src/assessments { Overview }
import ../../src/results { FailureResult, Figures, Swing }
import ./failure_letter { Letter }
import ./opinions { Opinions }

pub view Disagreements(overview: Overview, answer: Figures, failures: List<FailureResult>) {
  live moving = answer.swings.filter(swing => swing.high > swing.low)
  live still = answer.swings.filter(swing => swing.high <= swing.low)
  live target = overview.details.target_chance()

  // The scale is linear, so that a bar's length is what it's ranked by.
  live end = @moving.map(it => it.high).max_by(it => it.ordered_bits()) else answer.risk

  <section class="disagreements">
    <hgroup>
      <h2>"Disagreements that move the answer most"</h2>
      <p>
        "A bar shows where the overall risk goes as one failure runs from its lowest estimate to its highest. Open a row to see who said what."
      </p>
    </hgroup>
    if not @moving.is_empty() {
      <p class="row legend muted">
        <span>"← Safer"</span>
        <span class="key median">"Risk from the medians"</span>
        if @target is some(target) and chance.probability(target) <= @end {
          <span class="key target">"Target"</span>
        }
        <span>"Riskier →"</span>
      </p>
    }
    <div>
      for swing in @moving {
        failure = failures.first_where(it => it.slot == swing.slot) else continue
        <details name="disagreement">
          <summary>
            <SwingLabel name={overview.tree.name_of(swing.slot)} swing={swing} target={@target}/>
            <Bar swing={swing} risk={answer.risk} target={@target} end={@end}/>
            <span class="outcome">{figures.range(swing.low, swing.high)}</span>
          </summary>
          <Opinions failure={failure}/>
        </details>
      }
    </div>
    if not @still.is_empty() {
      <p class="muted still">
        "Agreed on, or with no effect: {@still.map(it => overview.tree.name_of(it.slot)).join("; ")}"
      </p>
    }
  </section>
}

view SwingLabel(name: Str, swing: Swing, target: Chance?) {
  <span class="label">
    <Letter slot={swing.slot}/>
    <span class="name">{name}</span>
    if target is some(limit)
        and chance.is_within(swing.low, limit)
        and not chance.is_within(swing.high, limit) {
      <span class="badge warning">"Decides the target"</span>
    }
  </span>
}

view Bar(swing: Swing, risk: F64, target: Chance?, end: F64) {
  (low, middle, high) = (along(swing.low, end), along(risk, end), along(swing.high, end))

  <span class="track" aria-hidden="true">
    <span class="safer" style.left="{low}%" style.width="{(middle - low).round_to(1)}%"></span>
    <span
      class="riskier"
      style.left="{middle}%"
      style.width="{(high - middle).round_to(1)}%"
    ></span>
    <span class="line median" style.left="{middle}%"></span>
    if target is some(limit) and chance.probability(limit) <= end {
      <span class="line target" style.left="{along(chance.probability(limit), end)}%"></span>
    }
  </span>
}

fn along(risk: F64, end: F64) -> F64 { (100.0 * risk / end).round_to(1) }
