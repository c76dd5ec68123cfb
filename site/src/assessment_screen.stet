// One assessment, with a tab for each part of it that this person has a use for at this stage.
import widgets/tabs
import ../../share/fault_tree { Combination }
import ../../src/assessments { Overview }
import ../../src/estimates
import ../../src/results
import ../../src/rounds
import ../../src/so_far
import ./coverage { Coverage }
import ./details_forms { DetailsEditor }
import ./estimate_sheet { EstimateSheet }
import ./heading { Heading }
import ./kept_typing { LeftoverTyping }
import ./layout { Shell }
import ./measures_tab { MeasuresTab }
import ./opinions { AllEstimates }
import ./panel { Panel }
import ./results_tab { ResultsTab }
import ./tree_editor { TreeEditor }
import ./tree_explorer { TreeExplorer }

table Tab  | label: Str {
  draw     | "Draw the tree"
  setup    | "Panel and details"
  estimate | "My estimates"
  progress | "Progress"
  results  | "Results"
  measures | "Measures"
  opinions | "All estimates"
  tree     | "Explore the tree"
}

// The first is the one that the screen starts at.
fn tabs_for(overview: Overview, has_figure: Bool) -> List<Tab> {
  match overview.stage {
    :draft if overview.tree.is_finished() => [:draw, :setup, :tree]
    :draft => [:draw, :setup]
    :open if overview.is_on_panel => [:estimate, :tree, :progress]
    :open => [:progress, :tree]
    :closed if has_figure => [:results, :measures, :opinions, :tree]
    :closed => [:results, :opinions, :tree]
  }
}

view AssessmentScreen(id: Text, edit tab: Tab? = none) at "/assessments/{id}" in Shell {
  live overview = await Server.assessments.overview(id)
  live sheet = await Server.estimates.mine(id)
  live answer = await Server.so_far.of(id)
  live progress = await Server.estimates.progress(id)
  live found = await Server.results.of(id)
  live last_round = await Server.rounds.last(id)
  var tried_out = Combination {}
  live offered = tabs_for(@overview, @found?.figures is not none)
  live shown = @offered.first_where(it => it == @tab) else @offered[0]

  // What's tried out goes by letter, and a draft's letters can come to mean other failures.
  task forget_tried_out {
    restart on @overview.tree.failures

    @tried_out = Combination {}
  }

  <title>{@overview.details.title}</title>
  <Heading overview={@overview} progress={@progress}/>
  <tabs.Tabs
    id="parts"
    aria-label="Parts"
    items={@offered}
    selected={@shown}
    on.select={@tab = value}
  >
    view label(item) { {item.label} }
  </tabs.Tabs>
  <tabs.Panel id="parts" class="stack part">
    // The forms stay drawn behind the other tabs, so that they keep what has been typed.
    if @offered.has(:setup) {
      <div class="pair" hidden={@shown != :setup}>
        <Panel overview={@overview} progress={@progress}/>
        <DetailsEditor overview={@overview}/>
      </div>
    }
    if @offered.has(:estimate) {
      <div class="stack part" hidden={@shown != :estimate}>
        <EstimateSheet
          id={id}
          tree={@overview.tree}
          rows={@sheet}
          answer={@answer}
          last_round={@last_round}
        />
      </div>
    } else {
      <LeftoverTyping id={id}/>
    }
    match @shown {
      :draw => <TreeEditor id={id} tree={@overview.tree}/>
      :setup | :estimate => {}
      :progress => {
        <div class="pair">
          <Coverage overview={@overview} progress={@progress}/>
          <Panel overview={@overview} progress={@progress}/>
        </div>
      }
      :results => if @found is some(found) {
        <ResultsTab
          overview={@overview}
          results={found}
          last_round={@last_round}
          on.show={
            @tried_out = value
            @tab = :tree
          }
        />
      }
      :measures => if @found is some(found) { <MeasuresTab overview={@overview} results={found}/> }
      :opinions => if @found is some(found) { <AllEstimates overview={@overview} results={found}/> }
      :tree => <TreeExplorer
        tree={@overview.tree}
        captions={results_tab.captions(@overview.tree, @found)}
        failed={edit @tried_out}
      />
    }
  </tabs.Panel>
}
