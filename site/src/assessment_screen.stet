// One assessment, with a tab for each part of it.
import widgets/tabs
import ../../src/assessments
import ./details_forms { DetailsEditor }
import ./layout { Shell }
import ./panel { Panel }
import ./tree_editor { TreeEditor }
import ./tree_explorer { TreeExplorer }

table Tab | label: Str {
  draw    | "Draw the tree"
  setup   | "Panel and details"
  tree    | "Explore the tree"
}

view AssessmentScreen(id: Text, edit tab: Tab = :draw) at "/assessments/{id}" in Shell {
  live overview = await Server.assessments.overview(id)

  <title>{@overview.details.title}</title>
  <hgroup>
    <h1>{@overview.details.title}</h1>
    <p>"Chaired by {@overview.chair}"</p>
  </hgroup>
  <tabs.Tabs id="parts" aria-label="Parts" items={Tab.all} selected={@tab} on.select={@tab = value}>
    view label(item) { {item.label} }
  </tabs.Tabs>
  <tabs.Panel id="parts" class="stack part">
    match @tab {
      :draw => <TreeEditor id={id} tree={@overview.tree}/>
      :setup => {
        <div class="pair">
          <Panel overview={@overview}/>
          <DetailsEditor overview={@overview}/>
        </div>
      }
      :tree => <TreeExplorer tree={@overview.tree}/>
    }
  </tabs.Panel>
}
