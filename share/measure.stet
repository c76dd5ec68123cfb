// A piece of work that would make some failures less likely. A form shows the message after each
// `where`.
import ./fault_tree { Slot }

pub const max_measures = 12

pub type MeasureName = Text
  where not it.is_blank() and it.char_count() <= 100, "Enter a name of up to 100 characters."

pub type Cost = Int where 1 <= it <= 1_000_000_000, "Enter a whole number from 1 to 1,000,000,000."

// A failure's chance after the work, as the chair typed it. It isn't a WrittenChance, which would
// be judged before the call is, since a call without a final figure has one answer for any chances.
pub data Effect { key slot: Slot, chance: Text }

pub data Measure { name: MeasureName, cost: Cost, effects: List<Effect> = [] }
