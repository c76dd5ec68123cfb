// A closed assessment's estimates, as a file for the team's records.
import calls
import csv
import server/backend { User }
import ../share/chance
import ../share/fault_tree { FaultTree, letter }
import ./access
import ./results { Opinion }
import ./state { State }

export query estimates(user: User, db: State, id: Text) -> Text {
  saved = access.assessment(db, user, id)
  if saved.stage is not :closed {
    fail calls.forbidden("The estimates are sealed until closing.")
  }

  csv_of(saved.tree, results.opinions(db, user, id, saved))
}

fn csv_of(tree: FaultTree, opinions: [Opinion]) -> Text {
  var writer = csv.Writer.for_people(',', [:words, :words, :words, :general, :words])
  writer.write_row(["Letter", "Failure", "Engineer", "Probability", "Reasoning"])
  for opinion in opinions {
    writer.write_row([
      letter(opinion.slot),
      tree.name_of(opinion.slot),
      opinion.engineer,
      chance.probability(opinion.chance).without_exponent(),
      opinion.reasoning,
    ])
  }

  "\u{feff}{writer.take_text()}"  // Excel needs this mark to read the file as UTF-8.
}
