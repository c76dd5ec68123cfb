// The terms that a chair sets for an assessment. A form shows the message after each `where`.
import ./chance { Chance, WrittenChance }

pub type Title = Text
  where not it.is_blank() and it.char_count() <= 100, "Enter a title of up to 100 characters."

pub type Prose = Text where it.char_count() <= 2_000, "Keep this to 2,000 characters."

pub const max_panel = 30

// How many estimates each failure needs.
pub type Quorum = Int where 2 <= it <= max_panel, "Choose a number from 2 to 30."

// `target` is the highest overall risk that the team would accept.
pub data Details {
  title: Title,
  briefing: Prose = "",
  quorum: Quorum = 3,
  target: WrittenChance? = none,
}

pub fn Details.target_chance(self) -> Chance? { @target.map(written => chance.of(written)) }
