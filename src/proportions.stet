// The width and height of each sign, which the mission supplies as a CSV file.
import csv
import ./tokens
import ./tree { Sign }

// A fraction of the height of a full-size sign.
pub type Length = Decimal(4) where 0 < it <= 100, "must be more than 0 and at most 100"
pub data Proportion { width: Length, height: Length }

pub type Proportions { pub readonly by_sign: Map<Text, Proportion> }
  // Columns are checked as each row is read, so a file with no rows could be anything.
  claim not @by_sign.is_empty()

data Row { sign: Text, width: Length, height: Length }
Row is csv.Csv

pub type BadSign =
  | none_listed
  | not_a_sign_number(line: Size)
  | listed_twice(line: Size, number: Text)

pub BadSign is Shown {
  fn text(self) -> Text {
    match self {
      :none_listed => "expected the columns sign, width and height, and then a row for each sign"
      :not_a_sign_number(line) => "line {line}: expected a sign number, such as A1, Aa15 or N35a"
      :listed_twice(line, number) => "line {line}: {number} is listed twice"
    }
  }
}

pub fn parse(text: Str) -> Proportions {
  var reader = csv.named_reader(text, ','), by_sign = Map<Text, Proportion>()
  while reader.next() {
    row = reader.decode<Row>(csv.RecordOptions { trim_cells: true })
    if not tokens.is_sign_number(row.sign) { fail BadSign.not_a_sign_number(reader.line) }
    if by_sign.has(row.sign) { fail BadSign.listed_twice(reader.line, row.sign) }
    by_sign[row.sign] = Proportion { width: row.width, height: row.height }
  }

  if by_sign.is_empty() { fail BadSign.none_listed }
  Proportions { by_sign }
}

pub data Unlisted { numbers: List<Text> }

pub Unlisted is Shown {
  fn text(self) -> Text { "no proportions were supplied for {@numbers.join(", ")}" }
}

// The numbers that have no proportions, each where it first appears.
pub spec fn missing_from(supplied: Proportions, signs: [Sign]) -> [Text] {
  claim every number: Text {
    result.has(number)
      == (not supplied.by_sign.has(number) and any sign in signs { sign.number == number })
  }

  last = signs.last() else return []
  earlier = missing_from(supplied, signs[..signs.size - 1])
  if supplied.by_sign.has(last.number) or earlier.has(last.number) { return earlier }
  earlier + [last.number]
}

pub fn Proportions.check_covers(self, signs: [Sign]) {
  claim succeeds == every sign in signs { @by_sign.has(sign.number) }
  claim if fails Unlisted(unlisted) { unlisted.numbers == missing_from(self, signs) }

  var missing = Set<Text>()
  for at, sign in signs {
    invariant missing.keys() == missing_from(self, signs[..at])

    if not @by_sign.has(sign.number) { missing.add(sign.number) }
  }

  if not missing.is_empty() { fail Unlisted { numbers: missing.keys() } }
}

pub fn Proportions.of_sign(self, number: Str) -> Proportion {
  @by_sign.get(number) else panic("check_covers has passed this sign")
}
