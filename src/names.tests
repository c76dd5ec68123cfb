import ../share/fault_tree { FaultTree, Name, Slot, Wording, letter }
import ./tree_edits

// Renames the failure in this slot, or adds one if the slot is free.
fn put(edit tree: FaultTree, slot: Slot, name: Name) {
  if slot < tree.failures.size {
    tree_edits.set_wording(edit tree, slot, Wording { name })
  } else {
    _ = tree_edits.add_failure(edit tree, 0, Wording { name })
  }
}

fn tree_with(names: [Name]) -> FaultTree {
  var tree = FaultTree {}
  for slot, name in names { put(edit tree, slot, name) }
  tree
}

test "a stray space, another style of mark or a closing full stop doesn't make another failure" {
  (first, second): (Name, Name) = each(
    ("Main pump", "Main  pump"),
    ("Back-up fails", "Back-up fails."),
    ("Back-up fails", "Back-up fails . "),
    ("Seals, valves etc.", "Seals, valves etc.."),
    ("Pump A''", "Pump A\u{2033}"),
    ("Back-up fails", "Back\u{2010}up fails"),
    ("Back-up fails", "Back\u{2011}up fails"),
    ("Back-up fails", "Back\u{2013}up fails"),
    ("Back-up fails", "Back\u{2212}up fails"),
    ("\"Close\" order is lost", "“Close” order is lost"),
  )
  var tree = tree_with(["Power", first])
  for slot in [0, 2] {
    expect put(edit tree, slot, second) fails e and e.message.contains("already failure B")
  }
}

test "a difference that a reader would notice makes another failure" {
  (first, second): (Name, Name) = each(
    ("Gap over 1.5 m", "Gap over 15 m"),
    ("Level at -1 m", "Level at 1 m"),
    ("Pump A", "Pump A'"),
    ("Pump A'", "Pump A\""),
    ("Power is lost", "Loss of power"),
  )
  expect tree_with([first, second]).failures.size == 2
}

test "two older names that now read the same can stay, but not be changed to another spelling" {
  older: List<Text> = ["Pump", "Operator's error", "Operator‘s error"]
  expect find_twin(older[2], older, replacing: 2) is none
  expect find_twin("Operator‘s error.", older, replacing: 2) == 1
  expect find_twin(older[2], older, replacing: each(some(0), none)) == 1
  expect find_twin("PUMP", older, replacing: 0) is none
}

// ## Generated spellings

// These come from Unicode's own lists, and from the names that it gives to look-alikes.
fn marks_in(property: Str) -> List<Char> {
  ranges = unicode.property_ranges(property) else panic("Unicode has no such property")
  var marks = List<Char>()
  for range in ranges.chunks(2) {
    for code in range[0]..=range[1] { marks.push(Char.of(code) else panic("not a character")) }
  }

  marks
}

const single_quotes = "'‘’‚‛‹›＇"
const like_apostrophes = "`´ʹʻʼʽʾʿˈˊ\u{02cb}΄՚׳ߴߵ᾽᾿῾′\u{2035}❛❜❟Ꞌꞌ\u{ff40}\u{374}\u{1fef}\u{1ffd}"

const like_double_quotes =
  "\u{02ba}\u{02dd}\u{02ee}\u{05f4}\u{2033}\u{2036}\u{275d}\u{275e}❠\u{3003}🙶🙷🙸"

const like_dashes = "˗⁃⁒➖"

// The styles of the apostrophe, the double quotation mark and the dash.
fn styles() -> List<List<Char>> {
  [
    single_quotes.chars.list() + like_apostrophes.chars.list(),
    marks_in("Quotation_Mark").filter(it => not single_quotes.contains("{it}"))
      + like_double_quotes.chars.list(),
    marks_in("Dash") + like_dashes.chars.list(),
  ]
}

// The other ways to type or paste a name that still reads the same on the page.
table Variation   | plain: Str | typed: Str {
  capital         | "p"        | "P"
  second_space    | " "        | "  "
  tab             | " "        | "\t"
  no_break_space  | " "        | "\u{a0}"
  thin_space      | " "        | "\u{2009}"
  zero_width      | "u"        | "u\u{200b}"
  soft_hyphen     | "l"        | "l\u{ad}"
  direction_mark  | "t"        | "t\u{200e}"
  ligature        | "fi"       | "\u{fb01}"
  separate_accent | "\u{e9}"   | "e\u{301}"
}

// No two of these read the same. The first three differ only in their kind of mark, and are in the
// order of `styles`.
pub const plain_names: List<Text> = [
  "'s feed's ' 2'",
  "\"s feed\"s \" 2\"",
  "-s feed-s - 2-",
  "pump 1 won't fill",
  "pump 2 won't fill",
  "pump 1 2 won't fill",
  "pump 12 won't fill",
  "d\u{e9}bris in filter",
]

// One way to write a plain name. Two spellings read the same exactly when `of` is the same.
pub data Spelling {
  of: Size,
  style: Int = 0,
  variations: List<Variation> = [],
  has_full_stop: Bool = false,
} where of < plain_names.size and style >= 0

pub fn Spelling.name(self) -> Name {
  var name = copy plain_names[@of]
  for kind, marks in styles() {
    name = name.replace(["'", "\"", "-"][kind], "{marks[@style % marks.size]}")
  }

  for it in Set.of(@variations) { name = name.replace(it.plain, it.typed) }
  if @has_full_stop { "{name}." } else { name }
}

test "every style of a mark reads as that mark, and as no other" {
  for kind, marks in styles() {
    for style in 0..marks.size {
      name = Spelling { of: kind, style }.name()
      for other in 0..3 {
        expect (as_read(name) == as_read(plain_names[other])) == (kind == other)
      }
    }
  }
}

test "a new or changed name is refused exactly when another failure has a spelling of it" (
  first: Spelling,
  second: Spelling,
  is_renamed: Bool,
) {
  for of in 0..plain_names.size {
    var tree = tree_with(["Power", first.name()])
    (slot, name) = (if is_renamed { 0 } else { 2 }, Spelling { ..second, of }.name())
    if of == first.of {
      expect put(edit tree, slot, name) fails e and e.message.contains("already failure B")
    } else {
      put(edit tree, slot, name)
    }
  }
}

test "however it's edited, a tree takes a name exactly when it has no other spelling of it" (
  edits: List<(Spelling, Slot?)>,
) {
  var tree = FaultTree {}, held = List<Size>()
  for (spelling, renamed) in edits {
    slot = if renamed is some(it) and it < held.size { it } else { held.size }
    if held.find(spelling.of) is some(taken) and taken != slot {
      expect put(edit tree, slot, spelling.name()) fails e
        and e.message.contains("already failure {letter(taken)}")
    } else {
      put(edit tree, slot, spelling.name())
      if slot == held.size { held.push(spelling.of) } else { held[slot] = spelling.of }
      expect tree.name_of(slot) == spelling.name()
    }
  }
}
