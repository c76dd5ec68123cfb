// A failure's letter, which looks the same wherever it's shown.
import ../../share/fault_tree { Slot, letter }

pub view Letter(slot: Slot) { <span class="letter">{letter(slot)}</span> }
