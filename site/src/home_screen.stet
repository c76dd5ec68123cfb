// The first screen, which lists the assessments that this person may see.
import icons { Icon }
import ../../src/account
import ../../src/assessments { Summary }
import ./layout { Shell }

view HomeScreen() at "/" in Shell {
  live summaries = await Server.assessments.list()
  live is_chair = await Server.account.is_chair()

  <header>
    <hgroup>
      <h1>"Assessments"</h1>
      <p>"Private estimates of small failures, combined into one risk."</p>
    </hgroup>
    if @is_chair {
      <a class="button primary" href="/assessments/new">
        <Icon name={icons.plus}/>"New assessment"
      </a>
    }
  </header>
  if @summaries.is_empty() {
    <div class="empty">
      <Icon name={icons.network}/>
      <h2>"No assessments yet"</h2>
      if @is_chair {
        <p>"Start one by drawing how the barrier could fail, and then pick your panel."</p>
      } else {
        <p>"One will appear here when a chair puts you on its panel and opens it."</p>
      }
    </div>
  }
  <ul class="assessments">
    for summary in @summaries { <AssessmentCard summary={summary}/> }
  </ul>
}

view AssessmentCard(summary: Summary) {
  <li class="card">
    <h3><a href="/assessments/{summary.id}">{summary.title}</a></h3>
    <p class="muted">"Chaired by {summary.chair}"</p>
  </li>
}
