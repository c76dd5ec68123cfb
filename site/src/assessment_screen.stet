// One assessment.
import ../../src/assessments
import ./layout { Shell }
import ./tree_explorer { TreeExplorer }

view AssessmentScreen(id: Text) at "/assessments/{id}" in Shell {
  live overview = await Server.assessments.overview(id)

  <title>{@overview.details.title}</title>
  <hgroup>
    <h1>{@overview.details.title}</h1>
    <p>"Chaired by {@overview.chair}"</p>
  </hgroup>
  <TreeExplorer tree={@overview.tree}/>
}
