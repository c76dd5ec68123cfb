// What's above an assessment's tabs.
import icons { Icon }
import locale
import ../../src/assessments { Overview }
import ../../src/estimates { Progress }
import ./stage_buttons { CloseButton, NextRoundButton, OpenButton, StageBadge }

pub view Heading(overview: Overview, progress: Progress) {
  verb = match overview.stage {
    :draft => "Started"
    :open => "Opened"
    :closed => "Closed"
  }

  <header>
    <hgroup>
      <h1>{overview.details.title}</h1>
      <p class="row">
        <StageBadge stage={overview.stage}/>
        "Round {overview.round} · Chaired by {overview.chair} · {verb} {locale.moment_date(overview.since)}"
      </p>
    </hgroup>
    <div class="row"><Buttons overview={overview} progress={progress}/></div>
  </header>
  if not overview.to_do.is_empty() {
    <p class="alert to-do">
      <Icon name={icons.list_todo}/>
      <span>"Before it can open: {overview.to_do.join(" ")}"</span>
    </p>
  }
  if overview.stage is not :draft and not overview.details.briefing.is_blank() {
    <p class="prose">{overview.details.briefing}</p>
  }
}

view Buttons(overview: Overview, progress: Progress) {
  if overview.previous is some(previous) {
    <a class="button ghost" href="/assessments/{previous}">
      <Icon name={icons.arrow_left}/>
      "Round {overview.round - 1}"
    </a>
  }
  if overview.next is some(next) {
    <a class="button" href="/assessments/{next}">
      "Round {overview.round + 1}"
      <Icon name={icons.arrow_right}/>
    </a>
  } else if overview.may_chair {
    match overview.stage {
      :draft => <OpenButton overview={overview}/>
      :open => <CloseButton overview={overview} progress={progress}/>
      :closed => <NextRoundButton overview={overview}/>
    }
  }
}
