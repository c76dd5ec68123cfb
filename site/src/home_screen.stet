// The first screen, which lists the assessments that this person may see.
import icons { Icon }
import locale
import ../../share/figures
import ../../src/account
import ../../src/assessments { Stage, Summary }
import ./layout { Shell }

view HomeScreen() at "/" in Shell {
  live summaries = await Server.assessments.list()
  live is_chair = await Server.account.is_chair()

  <header>
    <hgroup>
      <h1>"Assessments"</h1>
      <p>"Private estimates of small failures, combined into one risk."</p>
    </hgroup>
    if @is_chair {
      <a class="button primary" href="/assessments/new">
        <Icon name={icons.plus}/>"New assessment"
      </a>
    }
  </header>
  if @summaries.is_empty() {
    <div class="empty">
      <Icon name={icons.network}/>
      <h2>"No assessments yet"</h2>
      if @is_chair {
        <p>"Start one by drawing how the barrier could fail, and then pick your panel."</p>
      } else {
        <p>"One will appear here when a chair puts you on its panel and opens it."</p>
      }
    </div>
  }
  <Group heading="Open for estimates" stage={:open} summaries={@summaries}/>
  <Group heading="Drafts" stage={:draft} summaries={@summaries}/>
  <Group heading="Closed" stage={:closed} summaries={@summaries}/>
}

view Group(heading: Str, stage: Stage, summaries: List<Summary>) {
  live listed = summaries.filter(it => it.stage == stage)

  if not @listed.is_empty() {
    <div class="stack group">
      <h2>{heading}</h2>
      <ul class="assessments">
        for summary in @listed { <AssessmentCard summary={summary}/> }
      </ul>
    </div>
  }
}

view AssessmentCard(summary: Summary) {
  <li class="card">
    <div>
      <h3><a href="/assessments/{summary.id}">{summary.title}</a></h3>
      <small class="muted">
        "Round {summary.round} · {summary.chair} · {locale.moment_date(summary.since)}"
      </small>
    </div>
    <div class="standing"><Standing summary={summary}/></div>
  </li>
}

view Standing(summary: Summary) {
  asked = summary.failure_count * summary.panel_size

  match summary.stage {
    :draft => {
      failures = summary.failure_count.with_noun("failure", "failures")
      <p>"{failures}, {summary.panel_size.with_noun("engineer", "engineers")}"</p>
    }
    :open => {
      if summary.left_for_me == 0 {
        <p><span class="badge success">"You're done"</span></p>
      } else if summary.left_for_me is some(left) {
        <p><span class="badge warning">"{left} left for you"</span></p>
      }
      <progress aria-label="Estimates given" value={summary.estimate_count} max={asked}></progress>
      <small class="muted">"{summary.estimate_count} of {asked} estimates are in"</small>
    }
    :closed => if summary.risk is some(risk) {
      <p class="risk">{figures.one_in(risk)}</p>
    } else {
      <p><span class="badge warning">"No final figure"</span></p>
    }
  }
}
