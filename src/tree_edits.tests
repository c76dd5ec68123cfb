import unicode
import ../share/fault_tree { Name }

fn named(name: Name) -> Wording { Wording { name } }
const both: Heading = Heading { name: "Both", condition: :all_of }

// The top (0) has Power (1) and a gate (2), which has Pump (3) and Power again (4).
fn sample() -> FaultTree {
  var tree = FaultTree {}
  _ = add_failure(edit tree, 0, named("Power"))
  inner = add_gate(edit tree, 0, both)
  _ = add_failure(edit tree, inner, named("Pump"))
  _ = repeat_failure(edit tree, inner, 0)
  tree
}

fn ids_under(tree: FaultTree, id: Int) -> List<Int> { gate(tree, id).inputs.map(it => it.id()) }

test "a failure stays until its last appearance is removed" {
  var tree = sample()
  remove(edit tree, 1)
  expect tree.failures.size == 2 and tree.appearances(0) == 1
  remove(edit tree, 2)
  expect tree.failures.is_empty()
}

test "an eleventh failure is refused, and a removed one makes room" {
  var tree = FaultTree {}
  for number in 1..=10 { _ = add_failure(edit tree, 0, named("Part {number}")) }
  expect add_failure(edit tree, 0, named("More")) fails e and e.message.contains("at most ten")
  remove(edit tree, 3)
  _ = add_failure(edit tree, 0, named("More"))
  expect tree.name_of(2) == "More"
}

test "one failure can't be entered as two" {
  var tree = sample()
  name: Name = each("Pump", "PUMP", " pump ")
  expect add_failure(edit tree, 0, named(name)) fails e and e.message.contains("already failure B")
  expect set_wording(edit tree, 0, named(name)) fails e and e.message.contains("already failure B")
  set_wording(edit tree, 1, named(name))
}

test "a stray space doesn't make it another failure" {
  var tree = sample()
  _ = add_failure(edit tree, 0, named("Main pump"))
  expect add_failure(edit tree, 2, named("Main  pump")) fails e
    and e.message.contains("already failure C")
}

test "nor does another hyphen, other quotation marks or a closing full stop" {
  (first, second): (Name, Name) = each(
    ("Back-up fails", "Back-up fails."),
    ("Back-up fails", "Back-up fails . "),
    ("Seals, valves etc.", "Seals, valves etc.."),
    ("Pump A''", "Pump A\u{2033}"),
    ("Back-up fails", "Back\u{2010}up fails"),
    ("Back-up fails", "Back\u{2011}up fails"),
    ("Back-up fails", "Back\u{2013}up fails"),
    ("Back-up fails", "Back\u{2212}up fails"),
    ("\"Close\" order is lost", "“Close” order is lost"),
  )
  var tree = sample()
  _ = add_failure(edit tree, 0, named(first))
  expect add_failure(edit tree, 2, named(second)) fails e
    and e.message.contains("already failure C")
  expect set_wording(edit tree, 0, named(second)) fails e
    and e.message.contains("already failure C")
}

test "any other difference makes another failure" {
  (first, second): (Name, Name) = each(
    ("Gap over 1.5 m", "Gap over 15 m"),
    ("Level at -1 m", "Level at 1 m"),
    ("Pump A", "Pump A'"),
    ("Pump A'", "Pump A\""),
    ("Power is lost", "Loss of power"),
  )
  var tree = FaultTree {}
  for name in [first, second] { _ = add_failure(edit tree, 0, named(name)) }
  expect tree.failures.size == 2
}

// Ways to type or paste a name that still reads the same on the page.
table Disguise    | plain: Str | typed: Str {
  capital         | "p"        | "P"
  second_space    | " "        | "  "
  tab             | " "        | "\t"
  no_break_space  | " "        | "\u{a0}"
  thin_space      | " "        | "\u{2009}"
  zero_width      | "u"        | "u\u{200b}"
  soft_hyphen     | "l"        | "l\u{ad}"
  direction_mark  | "t"        | "t\u{200e}"
  ligature        | "fi"       | "\u{fb01}"
  separate_accent | "\u{e9}"   | "e\u{301}"
  curly_quote     | "'"        | "\u{2019}"
}

const plain_names: List<Text> = [
  "pump 1 won't fill",
  "pump 2 won't fill",
  "pump 1 2 won't fill",
  "pump 12 won't fill",
  "d\u{e9}bris in filter",
]

type NameNumber = Int where 0 <= it < 5

fn disguised(number: NameNumber, disguises: [Disguise]) -> Wording {
  var name = copy plain_names[number]
  for it in Set.of(disguises) { name = name.replace(it.plain, it.typed) }
  named(name)
}

test "a name is taken exactly when another failure's reads the same" (
  first: NameNumber,
  second: NameNumber,
  first_typing: List<Disguise>,
  second_typing: List<Disguise>,
  is_renamed: Bool,
) {
  var tree = sample()
  _ = add_failure(edit tree, 0, disguised(first, first_typing))
  wording = disguised(second, second_typing)
  is_taken = {
    if is_renamed {
      set_wording(edit tree, 1, wording)
    } else {
      _ = add_failure(edit tree, 2, wording)
    }

    false
  } catch e {
    e.message.contains("already failure C")
  }

  expect is_taken == (first == second)
}

// These come from Unicode's own lists, and from the names that it gives to look-alikes.
fn marks_in(property: Str) -> List<Char> {
  ranges = unicode.property_ranges(property) else panic("Unicode has no such property")
  var marks = List<Char>()
  for range in ranges.chunks(2) {
    for code in range[0]..=range[1] { marks.push(Char.of(code) else panic("not a character")) }
  }

  marks
}

const single_quotes = "'‘’‚‛‹›＇"
const like_apostrophes = "`´ʹʻʼʽʾʿˈˊ\u{02cb}΄՚׳ߴߵ᾽᾿῾′\u{2035}❛❜❟Ꞌꞌ\u{ff40}\u{374}\u{1fef}\u{1ffd}"

const like_double_quotes =
  "\u{02ba}\u{02dd}\u{02ee}\u{05f4}\u{2033}\u{2036}\u{275d}\u{275e}❠\u{3003}🙶🙷🙸"

const like_dashes = "˗⁃⁒➖"

// The styles of the apostrophe, the double quotation mark and the dash.
fn styles() -> List<List<Char>> {
  [
    single_quotes.chars.list() + like_apostrophes.chars.list(),
    marks_in("Quotation_Mark").filter(it => not single_quotes.contains("{it}"))
      + like_double_quotes.chars.list(),
    marks_in("Dash") + like_dashes.chars.list(),
  ]
}

pub data Spelling { kind: Size, style: Int, has_full_stop: Bool } where kind < 3 and style >= 0

// Spellings give the same name exactly when they have the same kind of mark.
pub fn Spelling.name(self) -> Name {
  marks = copy styles()[@kind]
  mark = marks[@style % marks.size]
  "{mark}s feed{mark}s {mark} 2{mark}{if @has_full_stop { "." } else { "" }}"
}

test "every style of a mark reads as that mark, and as no other" {
  for kind, marks in styles() {
    for style in 0..marks.size {
      name = Spelling { kind, style, has_full_stop: false }.name()
      for other in 0..3 {
        plain = Spelling { kind: other, style: 0, has_full_stop: false }.name()
        expect (as_read(name) == as_read(plain)) == (kind == other)
      }
    }
  }
}

test "however it's edited, a tree takes a name exactly when it has no other spelling of it" (
  edits: List<(Spelling, Slot?)>,
) {
  var tree = FaultTree {}, kinds = List<Size>()
  for (spelling, renamed) in edits {
    slot = if renamed is some(it) and it < kinds.size { it } else { kinds.size }
    wording = named(spelling.name())
    if kinds.find(spelling.kind) is some(taken) and taken != slot {
      expect put(edit tree, slot, wording) fails e
        and e.message.contains("already failure {letter(taken)}")
    } else {
      put(edit tree, slot, wording)
      if slot == kinds.size { kinds.push(spelling.kind) } else { kinds[slot] = spelling.kind }
      expect tree.name_of(slot) == wording.name
    }
  }
}

fn put(edit tree: FaultTree, slot: Slot, wording: Wording) {
  if slot < tree.failures.size {
    set_wording(edit tree, slot, wording)
  } else {
    _ = add_failure(edit tree, 0, wording)
  }
}

test "a node moves to the place that was asked for" {
  var tree = sample()
  move(edit tree, 3, 0, 2)
  expect ids_under(tree, 0) == [1, 3, 2] and ids_under(tree, 2) == [4]
}

test "a move that makes no sense is refused" {
  var tree = sample()
  (id, parent_id, reason) = each(
    (2, 2, "inside itself"),
    (0, 2, "has to stay"),
    (4, 0, "already under"),
    (3, 99, "has been removed"),
    (99, 0, "has been removed"),
  )
  expect move(edit tree, id, parent_id, none) fails e and e.message.contains(reason)
}

type Id = Int where 0 <= it <= 12
type Change = gate(Id) | failure(Id, Slot) | repeat(Id, Slot) | remove(Id) | move(Id, Id, Id?)

fn after_change(take tree: FaultTree, change: Change) -> FaultTree {
  match change {
    :gate(parent) => _ = add_gate(edit tree, parent, both)
    :failure(parent, number) => _ = add_failure(edit tree, parent, named("Part {number}"))
    :repeat(parent, slot) => _ = repeat_failure(edit tree, parent, slot)
    :remove(id) => remove(edit tree, id)
    :move(id, parent, before) => move(edit tree, id, parent, before)
  }

  tree
}

fn node_ids(tree: FaultTree) -> List<Int> {
  (tree.top.gates().map(it => it.id) + tree.top.leaves().map(it => it.id)).sorted()
}

test "any edits leave a sound tree, and a move loses nothing" (changes: List<Change>) {
  var tree = sample()
  for change in changes {
    edited = after_change(copy tree, change) catch _ { continue }
    expect edited.is_sound() and Set.of(node_ids(edited)).size == node_ids(edited).size
    if change is :move(_, _, _) { expect node_ids(edited) == node_ids(tree) }
    tree = edited
  }
}
