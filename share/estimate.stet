// What one engineer thinks of one failure.
import ./chance { WrittenChance }
import ./details { Prose }

pub data Estimate { chance: WrittenChance, reasoning: Prose = "" }
