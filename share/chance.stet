// The chance of a failure, as an engineer writes it. It's read into a whole number, so that "1%",
// "0.01" and "1 in 100" are exactly equal.
import calls
import ./fault_tree { max_failures }
import ./figures

const certain = 1_000_000_000_000_000
const one_in_a_billion = 1_000_000

// A share of `certain`. It's never 0, since one such estimate would claim that a part can't fail.
pub type Chance = Int where one_in_a_billion <= it <= certain

// A chance in its author's own words, which is how it's saved and edited.
pub type WrittenChance = Text
  where read(it) is not none,
    "Write a chance such as 1 in 500, 0.2% or 0.002, from 1 in a billion to 100%."

// Reads "1 in 500", "1/500", "1:500", "0.2%", "0.002" or "2e-3".
pub fn read(text: Str) -> Chance? {
  if text.size > 40 { return none }
  fraction = try read_fraction(text.lower_ascii())
  Chance.of(try (fraction * F64(certain)).round().to_int())
}

// Reads a chance that someone is entering now. This also refuses a comma that can't be marking
// thousands, as in "1 in 3333,333". `read` has to go on accepting whatever may have been saved.
pub fn read_typed(text: Str) -> Chance? {
  var numbers = ""
  for it in text.chars {
    numbers.push_char(if it.is_digit() or it == ',' { it } else { ' ' })
  }

  if numbers.words().all(number => has_clear_commas(number)) { read(text) } else { none }
}

fn has_clear_commas(number: Str) -> Bool {
  not number.has(',') or number.replace(",", "").to_int()?.with_commas() == number
}

// Call this before saving a chance. `field` is where the form shows the refusal.
pub fn check_is_clear(written: Str, field: Str) {
  if read_typed(written) is none {
    fail calls.invalid(
      "“{written}” could be misread. Use a point for decimals, and commas only for thousands.",
      field: field,
    )
  }
}

pub fn of(written: WrittenChance) -> Chance {
  read(written) else panic("a WrittenChance can be read")
}

pub fn probability(chance: Chance) -> F64 {
  claim 0.0 < result <= 1.0

  F64(chance) / F64(certain)
}

// Gives "1 in 500", however the chance was written.
pub fn one_in(chance: Chance) -> Text { figures.one_in(probability(chance)) }

// Rounding mustn't make a risk miss a target that it equals. Besides that of floating point, the
// target and each median may be off by one part of `certain`, and so move the verdict by as much.
pub fn is_within(risk: F64, target: Chance) -> Bool {
  claim if risk <= probability(target) { result }

  // The allowance never passes a risk that's over by a ten-thousandth of the target.
  claim if result { risk < probability(target) * 1.0001 }

  risk <= probability(target) * (1.0 + 1e-9) + F64(max_failures + 1) / F64(certain)
}

fn read_fraction(text: Str) -> F64? {
  for separator in ["in", "/", ":"] {
    if text.cut_text(separator) is (times, some(out_of)) {
      return (try read_count(times.trim())) / (try read_count(out_of.trim()))
    }
  }

  if text.trim().strip_suffix("%") is some(percent) {
    return (try percent.trim().to_float()) / 100.0
  }

  text.trim().to_float()
}

// Much of Europe writes a thousand as 1.000, and one and a half as 1,5. Misreading either would be
// wrong by orders of magnitude, so anything that could be taken both ways is refused.
fn read_count(text: Str) -> F64? {
  for (word, size) in [("thousand", 1e3), ("million", 1e6), ("billion", 1e9)] {
    count = (text.strip_suffix(word) else continue).trim()
    return if count == "a" { size } else { (try read_digits(count)) * size }
  }

  read_digits(text)
}

fn read_digits(text: Str) -> F64? {
  (whole, decimals) = text.cut('.')
  groups = whole.split(',').list()
  looks_grouped = decimals is some(digits) and digits.size == 3 and digits.to_int() is not none
  is_ambiguous = looks_grouped or groups[1..].any(group => group.size != 3)
  if is_ambiguous or text.starts_with("0,") or (decimals else "").has(',') { return none }
  number = try text.replace(",", "").to_float()
  if number > 0.0 { number } else { none }
}

// The median, for the claims: the middle chance, or the average of the middle two.
pub spec fn middle_of(chances: [Chance]) -> Chance {
  require not chances.is_empty()

  (in_order, half) = (chances.sorted(), chances.size / 2)
  if chances.size % 2 == 1 { in_order[half] } else { (in_order[half - 1] + in_order[half]) / 2 }
}

// With an even number of chances, this is the average of the middle two.
pub fn median(chances: [Chance]) -> Chance {
  require not chances.is_empty()

  claim result == middle_of(chances)

  // At least half of the estimates are on each side of it, so no minority can drag it away.
  claim 2 * chances.count(it => it <= result) >= chances.size
  claim 2 * chances.count(it => it >= result) >= chances.size

  in_order = chances.sorted()
  (in_order[(in_order.size - 1) / 2] + in_order[in_order.size / 2]) / 2
}
