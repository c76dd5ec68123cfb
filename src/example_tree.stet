// A tree for a chair to start from. The flooded machine room is in three branches, and turns out to
// stop the barrier by itself.
import ../share/fault_tree { Condition, FaultTree, Heading, Name, Note, Wording }
import ./tree_edits

// The tree has to be empty.
pub fn add_to(edit tree: FaultTree) {
  // No id is handed out again. Having a claim also saves the store's proofs from following each of
  // these edits, which is more than they can manage.
  claim tree.next_id >= old tree.next_id

  top = tree.top.id
  tree.top.heading.condition = :any_of

  no_order = gate(edit tree, top, :all_of, "No order to close is given")
  failure(edit tree, no_order, "Forecast misses the surge", "It predicts too low a tide.")
  failure(edit tree, no_order, "Duty officer doesn't step in", "No manual order is given in time.")

  no_power = gate(edit tree, top, :all_of, "The gates have no power")
  failure(edit tree, no_power, "Grid power is lost", "Both feeds are down during the closure.")
  no_backup = gate(edit tree, no_power, :any_of, "Backup power fails")
  failure(edit tree, no_backup, "Diesel generator won't start", "Three attempts all fail.")
  failure(edit tree, no_backup, "Machine room floods", "Water reaches the switchgear and pumps.")
  flooding = (tree.failures.last() else panic("one has just been added")).slot

  stuck = gate(edit tree, top, :all_of, "The gates don't move")
  main_drive = gate(edit tree, stuck, :any_of, "Main drive fails")
  failure(edit tree, main_drive, "Main pump seizes", "It can't be freed within the hour.")
  _ = tree_edits.repeat_failure(edit tree, main_drive, flooding)
  reserve_drive = gate(edit tree, stuck, :any_of, "Reserve drive fails")
  failure(edit tree, reserve_drive, "Reserve pump seizes", "It has stood idle since the last test.")
  _ = tree_edits.repeat_failure(edit tree, reserve_drive, flooding)

  failure(edit tree, top, "Debris blocks the sill", "A wreck or a container keeps a gate ajar.")
}

fn gate(edit tree: FaultTree, parent_id: Int, condition: Condition, name: Name) -> Int {
  tree_edits.add_gate(edit tree, parent_id, Heading { name, condition })
}

fn failure(edit tree: FaultTree, parent_id: Int, name: Name, note: Note) {
  _ = tree_edits.add_failure(edit tree, parent_id, Wording { name, note })
}
