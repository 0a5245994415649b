// Reads the words, numbers and units on one line of a scenario.
import ./units { Delay, Megabytes, max_delay, max_megabytes }

pub data Mistake { line_number: Int, message: Text }

pub type Words { pub readonly line_number: Int, rest: Str }

const blank = ascii_set(" \t")

// A unit's suffix, and how many of the smallest unit it stands for.
type Unit = (Str, Int)

const time_units: [Unit] = [("ms", 1), ("s", 1000), ("m", 60_000), ("h", 3_600_000)]
const size_units: [Unit] = [("MB", 1), ("GB", 1000)]

pub fn Words.new(line_number: Int, line: Str) -> Words { Words { line_number, rest: line.trim() } }

pub fn Words.mistake(self, take message: Text) -> Mistake {
  Mistake { line_number: @line_number, message }
}

pub fn Words.next(edit self) -> Text? {
  if @rest.is_empty() { return none }
  end = @rest.find_in(blank) else @rest.size
  word: Text = @rest[..end]
  @rest = @rest[end..].trim()
  word
}

pub fn Words.word(edit self, wanted: Str) -> Text {
  @next() else fail @mistake("expected {wanted}")
}

pub fn Words.keyword(edit self, keyword: Str) {
  if @next() != keyword { fail @mistake("expected `{keyword}`") }
}

// Takes the rest of the line, which may be empty.
pub fn Words.text(edit self) -> Text { replace(edit @rest, "") }

pub fn Words.finish(self) {
  if not @rest.is_empty() { fail @mistake("unexpected `{@rest}`") }
}

pub fn Words.count(edit self, low: Int, high: Int, unit: Str = "") -> Int {
  @amount([(unit, 1)], low, high)
    else fail @mistake("expected a whole number from {low}{unit} to {high}{unit}")
}

pub fn Words.time(edit self) -> Delay {
  @amount(time_units, 0, max_delay)
    else fail @mistake("expected a time such as 250ms, 3s, 10m or 2h, up to a year")
}

pub fn Words.megabytes(edit self) -> Megabytes {
  @amount(size_units, 1, max_megabytes) else fail @mistake("expected a size from 1MB to 1000GB")
}

fn Words.amount(edit self, units: [Unit], low: Int, high: Int) -> Int? {
  claim if result is some(amount) { low <= amount <= high }

  word = try @next()
  for (suffix, scale) in units {
    digits = word.strip_suffix(suffix) else continue
    number = digits.parse_digits(10) else continue
    amount = try number.checked_mul(scale)
    if low <= amount <= high { return amount }
  }

  none
}

fn time_of(text: Str) -> Delay {
  var words = Words(1, text)
  words.time()
}

expect ["0ms", "250ms", "3s", "10m", "8760h"].map(time_of) == [0, 250, 3000, 600_000, max_delay]

test "a time needs whole digits, a unit and a size that fits" {
  text = each("", "5", "s", "-1s", "1.5s", "8761h", "9223372036854775807h", "99999999999999999999s")
  expect time_of(text) fails Mistake { .. }
}
