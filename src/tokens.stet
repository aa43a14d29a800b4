// Splits a typed code into sign numbers, grouping marks and damage brackets.
import scan
import ./mistakes { Mistake }

pub table Mark | text: Str {
  next_line    | "!"
  next_block   | "-"
  above        | ":"
  beside       | "*"
  open_group   | "("
  close_group  | ")"
}

pub type Bracket = damage | restoration
pub type Symbol = sign(Text) | mark(Mark) | open(Bracket) | close(Bracket)
pub data Token { symbol: Symbol, offset: Size }

const letters = ascii_set_where(c => c is 'A'..='Z' | 'a'..='z')
const digits = ascii_set("0123456789")
const letters_and_digits = ascii_set_where(c => c is 'A'..='Z' | 'a'..='z' | '0'..='9')

// A sign number is a category that starts with a capital, then digits, then any variant letters.
pub fn is_sign_number(word: Str) -> Bool {
  category_end = word.bytes.skip(0, letters)
  digits_end = word.bytes.skip(category_end, digits)
  word.get(0) is some('A'..='Z')
    and digits_end > category_end
    and word.bytes.skip(digits_end, letters) == word.size
}

fn read_symbol(edit input: scan.Scanner) -> Symbol {
  if input.eat("[#") { return :open(:damage) }
  if input.eat("#]") { return :close(:damage) }
  if input.eat("[") { return :open(:restoration) }
  if input.eat("]") { return :close(:restoration) }
  for mark in Mark.all {
    if input.eat(mark.text) { return :mark(mark) }
  }

  offset = input.offset()
  word = input.eat_while(letters_and_digits)
  if word.is_empty() { fail Mistake { problem: :unknown_character, offset } }
  if not is_sign_number(word) { fail Mistake { problem: :bad_sign_number, offset } }
  :sign(word)
}

pub fn split(code: Str) -> List<Token> {
  var input = scan.new(code), tokens = List<Token>()
  while input.skip_to_token() is not none {
    offset = input.offset()
    tokens.push(Token { symbol: read_symbol(edit input), offset })
  }

  tokens
}
