test "each way of writing a chance means exactly the same" {
  written = each("1 in 500", " 1 IN 500 ", "1/500", "1:500", "2 in 1,000", "0.2%", "0.2 %", "0.002")
  expect read(written) == 2_000_000_000_000
  expect read("2e-3") == read(written)
}

expect read("1 in 2.5 million") == read("1 in 2,500,000")
expect read("1 in 2.5e4") == read("1 in 25,000")
expect read("1 in a billion") == one_in_a_billion
expect read("100%") == certain
expect probability(of("1 in 4")) == 0.25
expect one_in(of("0.2%")) == "1 in 500"

test "what isn't a chance is refused" {
  expect read(each("", "often", "0", "0%", "5", "101%", "-0.1", "1 in 0", "3 in 2", "-1 in -5"))
    is none
  expect read(each("1 in 2 billion", "nan", "inf", "1e999", "1 in", "1 in 5 in 6")) is none
}

test "a number that's written differently in other countries isn't guessed at" {
  expect read(each("1 in 1.000", "1 in 10.000", "1 in 2,5", "0,002", "0,2%", "0,002 in 5")) is none
}

type DigitCount = Int where 1 <= it <= 8

// Those digits with a comma before each one at these positions.
fn with_commas_at(digits: Str, positions: [Int]) -> Text {
  var written = ""
  for i in 0..digits.size {
    if positions.has(i) { written += "," }
    written += digits[i..i + 1]
  }

  written
}

test "a comma is accepted only where it marks thousands" (
  size: DigitCount,
  places: Set<DigitCount>,
) {
  digits = each("12345678", "90000000", "00500123")[..size]
  positions = places.keys().filter(it => it <= size).map(it => size - it)
  (before, after) = each(("1 in ", ""), ("1/", ".5"), ("", " in a billion"))
  thousands = [size - 6, size - 3].filter(it => it > 0)
  is_clear = positions.is_empty() or (positions.sorted() == thousands and digits[0] != '0')
  expect read_typed("{before}{with_commas_at(digits, positions)}{after}")
    == if is_clear { read("{before}{digits}{after}") } else { none }
}

test "no text makes the reader panic" (text: Text) { _ = read_typed(text) }

fn median_of(written: [WrittenChance]) -> Chance { median(written.map(it => of(it))) }

expect median_of(["50%", "1%", "2%"]) == of("2%")
expect median_of(["90%", "1%", "4%", "2%"]) == of("3%")
expect median_of(["7%", "7%"]) == of("7%")

test "at least half of the estimates are on each side of the median" (chances: List<Chance>) {
  if chances.is_empty() { return }
  middle = median(chances)
  expect 2 * chances.count(it => it <= middle) >= chances.size
  expect 2 * chances.count(it => it >= middle) >= chances.size
}

expect is_within(0.1 * 0.1, of("1 in 100"))
expect not is_within(0.010001, of("1 in 100"))
