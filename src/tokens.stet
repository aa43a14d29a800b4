// Splits a typed code into sign numbers, gaps, ring ends, grouping marks and damage brackets.
import scan
import ./mistakes { Mistake }
import ./spelling

pub table Mark | text: Str {
  next_line    | "!"
  next_block   | "-"
  above        | ":"
  beside       | "*"
  open_group   | "("
  close_group  | ")"
}

pub type Gap = square | quarter
pub type End = start | end  // of a cartouche's ring
pub type Bracket = damage | restoration
pub type Symbol = sign(Text) | gap(Gap) | ring(End) | mark(Mark) | open(Bracket) | close(Bracket)
pub data Token { symbol: Symbol, offset: Size }

const letters = ascii_set_where(c => c is 'A'..='Z' | 'a'..='z')
const digits = ascii_set("0123456789")
const letters_and_digits = ascii_set_where(c => c is 'A'..='Z' | 'a'..='z' | '0'..='9')

// A sign number is a category that starts with a capital, then digits, then any variant letters.
pub fn is_sign_number(word: Str) -> Bool {
  claim result == spelling.is_sign_number(word)

  category_end = word.bytes.skip(0, letters)
  digits_end = word.bytes.skip(category_end, digits)
  word.get(0) is some('A'..='Z')
    and digits_end > category_end
    and word.bytes.skip(digits_end, letters) == word.size
}

fn read_symbol(edit input: scan.Scanner) -> Symbol {
  proved require input.rest == input.text.bytes[input.offset()..]
  claim input.text == old input.text
  claim input.rest == input.text.bytes[input.offset()..]
  claim if succeeds { spelling.is_typed_at(input.text, result, old input.offset()) }
  claim if succeeds {
    input.offset() == old input.offset() + spelling.text_of(result).size
  }

  claim every symbol: Symbol {
    if spelling.is_typed_at(input.text, symbol, old input.offset()) {
      succeeds and result == symbol
    }
  }

  if input.eat("[#") { return :open(:damage) }
  if input.eat("#]") { return :close(:damage) }
  if input.eat("[") { return :open(:restoration) }
  if input.eat("]") { return :close(:restoration) }
  if input.eat("//") { return :gap(:square) }
  if input.eat("/") { return :gap(:quarter) }
  if input.eat("<") { return :ring(:start) }
  if input.eat(">") { return :ring(:end) }
  for mark in Mark.all {
    if input.eat(mark.text) { return :mark(mark) }
  }

  offset = input.offset()
  word = input.eat_while(letters_and_digits)
  if word.is_empty() { fail Mistake { problem: :unknown_character, offset } }
  if not is_sign_number(word) { fail Mistake { problem: :bad_sign_number, offset } }
  :sign(word)
}

pub fn split(code: Str) -> List<Token> {
  claim if succeeds { spelling.spells(code, result) }

  // A code that's spelled correctly is never refused, and there's only one way to split it.
  claim every typed: List<Token> {
    if spelling.spells(code, typed) { succeeds and result == typed }
  }

  var input = scan.new(code), tokens = List<Token>()
  while input.skip_to_token() is not none {
    invariant input.text == code and input.rest == code.bytes[input.offset()..]
    invariant spelling.starts_with(code, tokens)
      and input.offset() == spelling.end_of(tokens, tokens.size)
    invariant every typed: List<Token> {
      if spelling.spells(code, typed) { tokens.is_prefix_of(typed) }
    }

    offset = input.offset()

    // If there's a correct way to split the code, its next token starts here.
    prove every typed: List<Token> {
      if spelling.spells(code, typed) {
        tokens.size < typed.size
          and typed[tokens.size].offset == offset
          and spelling.is_typed_at(code, typed[tokens.size].symbol, offset)
      }
    }

    tokens.push(Token { symbol: read_symbol(edit input), offset })
  }

  tokens
}
