// Whether two failures, or two measures, have the same name.
import unicode

// The curly, low and angled single quotes, the primes, and the accents and letters that pass for
// one.
const apostrophes = "‘’‚‛‹›`\u{b4}\u{2032}\u{2035}\u{275b}\u{275c}\u{275f}"
  + "\u{2b9}\u{2bb}\u{2bc}\u{2bd}\u{2be}\u{2bf}\u{2c8}\u{2ca}\u{2cb}\u{a78b}\u{a78c}"
  + "\u{384}\u{1fbd}\u{1fbf}\u{1ffd}\u{1ffe}\u{55a}\u{5f3}\u{7f4}\u{7f5}"

const double_quotes = "\"“”„\u{201f}«»\u{2e42}\u{2ba}\u{2dd}\u{2ee}\u{5f4}"
  + "\u{275d}\u{275e}\u{2760}\u{1f676}\u{1f677}\u{1f678}"
  + "\u{3003}\u{300c}\u{300d}\u{300e}\u{300f}\u{301d}\u{301e}\u{301f}"

// The minus signs, and the dashes that Unicode doesn't class as dash punctuation.
const other_dashes = "\u{2212}\u{2d7}\u{2052}\u{2796}\u{2043}\u{2053}"

// Finds another of the `names` that reads the same as this one, and returns its position. Pass
// `replacing` if it's to take the place of one of them.
//
// A name that isn't being changed has no twin. Two that were saved under an older rule may now read
// the same, and that mustn't block other edits.
pub fn find_twin(name: Str, names: [Text], replacing: Int?) -> Int? {
  if replacing is some(at) and names[at] == name { return none }

  sought = as_read(name)
  for at, other in names {
    if at != replacing and as_read(other) == sought { return at }
  }

  none
}

// A name without what a reader wouldn't notice: its case, its spacing, characters that don't show,
// a closing full stop, and the ligatures and styles of mark that come with pasted text.
fn as_read(name: Str) -> Text {
  // NFKC takes some marks apart, such as ´, and brings others out, as in ŉ.
  plain = with_plain_marks(unicode.nfkc(with_plain_marks(shown_part(name))))
  spaced = unicode.words(plain).join(" ")
  (unstopped, _) = unicode.split_suffix_where(spaced, it => it is '.' | '。' | ' ')
  unicode.name_key(unstopped)
}

// Whether nothing of it would show.
pub fn is_blank(name: Str) -> Bool { unicode.words(shown_part(name)).is_empty() }

fn shown_part(name: Str) -> Text {
  var shown = ""
  for character in name.chars {
    if not unicode.is_default_ignorable(character) { shown.push_char(character) }
  }

  shown
}

fn with_plain_marks(name: Str) -> Text {
  var plain = ""
  for character in name.chars {
    mark = "{character}"
    if apostrophes.contains(mark) {
      plain.add("'")
    } else if double_quotes.contains(mark) {
      plain.add("''")  // Two apostrophes look the same, and NFKC makes two primes of a double one.
    } else if unicode.category(character) is :dash_punctuation or other_dashes.contains(mark) {
      plain.add("-")
    } else {
      plain.add(mark)
    }
  }

  plain
}
