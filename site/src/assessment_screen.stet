// One assessment, with a tab for each part of it that this person has a use for at this stage.
import icons { Icon }
import locale
import widgets/tabs
import ../../src/assessments { Overview }
import ./details_forms { DetailsEditor }
import ./layout { Shell }
import ./panel { Panel }
import ./stage_buttons { OpenButton, StageBadge }
import ./tree_editor { TreeEditor }
import ./tree_explorer { TreeExplorer }

table Tab  | label: Str {
  draw     | "Draw the tree"
  setup    | "Panel and details"
  progress | "Progress"
  tree     | "Explore the tree"
}

// The first is the one that the screen starts at.
fn tabs_for(overview: Overview) -> List<Tab> {
  match overview.stage {
    :draft => [:draw, :setup, :tree]
    :open | :closed => [:progress, :tree]
  }
}

view AssessmentScreen(id: Text, edit tab: Tab? = none) at "/assessments/{id}" in Shell {
  live overview = await Server.assessments.overview(id)
  live offered = tabs_for(@overview)
  live shown = @offered.first_where(it => it == @tab) else @offered[0]

  <title>{@overview.details.title}</title>
  <Heading overview={@overview}/>
  <tabs.Tabs
    id="parts"
    aria-label="Parts"
    items={@offered}
    selected={@shown}
    on.select={@tab = value}
  >
    view label(item) { {item.label} }
  </tabs.Tabs>
  <tabs.Panel id="parts" class="stack part">
    match @shown {
      :draw => <TreeEditor id={id} tree={@overview.tree}/>
      :setup => {
        <div class="pair">
          <Panel overview={@overview}/>
          <DetailsEditor overview={@overview}/>
        </div>
      }
      :progress => <Panel overview={@overview}/>
      :tree => <TreeExplorer tree={@overview.tree}/>
    }
  </tabs.Panel>
}

view Heading(overview: Overview) {
  verb = match overview.stage {
    :draft => "Started"
    :open => "Opened"
    :closed => "Closed"
  }

  <header>
    <hgroup>
      <h1>{overview.details.title}</h1>
      <p class="row">
        <StageBadge stage={overview.stage}/>
        "Chaired by {overview.chair} · {verb} {locale.moment_date(overview.since)}"
      </p>
    </hgroup>
    if overview.may_chair and overview.stage is :draft { <OpenButton overview={overview}/> }
  </header>
  if not overview.to_do.is_empty() {
    <p class="alert to-do">
      <Icon name={icons.list_todo}/>
      <span>"Before it can open: {overview.to_do.join(" ")}"</span>
    </p>
  }
  if overview.stage is not :draft and not overview.details.briefing.is_blank() {
    <p class="briefing">{overview.details.briefing}</p>
  }
}
