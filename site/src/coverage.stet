// How many estimates each failure has so far.
import ../../src/assessments { Overview }
import ../../src/estimates { Progress }
import ./failure_letter { Letter }

pub view Coverage(overview: Overview, progress: Progress) {
  quorum = overview.details.quorum

  <div class="card stack coverage">
    <hgroup>
      <h2>"Estimates so far"</h2>
      <p>"Each failure needs {quorum}, or there's no final figure."</p>
    </hgroup>
    <ul class="list">
      for tally in progress.per_failure {
        <li>
          <Letter slot={tally.slot}/>
          <div>{overview.tree.name_of(tally.slot)}</div>
          <span class="muted number">"{tally.count} of {overview.panel.size}"</span>
          if progress.short.has(tally.slot) {
            <span class="badge warning">"Needs {quorum - tally.count} more"</span>
          } else {
            <span class="badge success">"Enough"</span>
          }
        </li>
      }
    </ul>
  </div>
}
