// Says how a code's characters make up its tokens, for the claims about `tokens.split`.
// It spells the notation out again on purpose, so that a slip in the reader can't change it too.
import ./tokens { Symbol, Token }

pub spec fn is_letter(c: u8) -> Bool { c is 'A'..='Z' | 'a'..='z' }
pub spec fn is_digit(c: u8) -> Bool { c is '0'..='9' }
pub spec fn is_space(c: u8) -> Bool { c is ' ' | '\t' | '\r' | '\n' | '\x0c' }

// A capital and any more letters, then one run of digits, then any letters.
pub spec fn is_sign_number(word: [u8]) -> Bool {
  word.size > 0
    and word[0] is 'A'..='Z'
    and (every c in word { is_letter(c) or is_digit(c) })
    and (any c in word { is_digit(c) })
    and every k in 0..word.size {
      every j in 0..k {
        every i in 0..j {
          if is_digit(word[i]) and is_digit(word[k]) { is_digit(word[j]) }
        }
      }
    }
}

pub spec fn text_of(symbol: Symbol) -> [u8] {
  match symbol {
    :sign(number) => number.bytes
    :gap(:square) => ['/', '/']
    :gap(:quarter) => ['/']
    :ring(:start) => ['<']
    :ring(:end) => ['>']
    :mark(:next_line) => ['!']
    :mark(:next_block) => ['-']
    :mark(:above) => [':']
    :mark(:beside) => ['*']
    :mark(:open_group) => ['(']
    :mark(:close_group) => [')']
    :open(:restoration) => ['[']
    :close(:restoration) => [']']
    :open(:damage) => ['[', '#']
    :close(:damage) => ['#', ']']
  }
}

// The symbol is typed at this offset, and isn't just the start of a longer one.
pub spec fn is_typed_at(code: [u8], symbol: Symbol, offset: Int) -> Bool {
  end = offset + text_of(symbol).size
  0 <= offset and end <= code.size and code[offset..end] == text_of(symbol) and match symbol {
    :sign(number) => is_sign_number(number.bytes)
      and (end == code.size or not (is_letter(code[end]) or is_digit(code[end])))
    :gap(:quarter) => end == code.size or code[end] != '/'
    :open(:restoration) => end == code.size or code[end] != '#'
    else => true
  }
}

pub spec fn is_blank(code: [u8], start: Int, end: Int) -> Bool {
  0 <= start <= end <= code.size and every i in start..end { is_space(code[i]) }
}

// Where the first `count` tokens end.
pub spec fn end_of(typed: [Token], count: Int) -> Int {
  if 0 < count <= typed.size {
    typed[count - 1].offset + text_of(typed[count - 1].symbol).size
  } else {
    0
  }
}

pub spec fn starts_with(code: [u8], typed: [Token]) -> Bool {
  every i in 0..typed.size {
    is_blank(code, end_of(typed, i), typed[i].offset)
      and is_typed_at(code, typed[i].symbol, typed[i].offset)
  }
}

// The code is just these tokens, in order, with nothing but white space around them.
pub spec fn spells(code: [u8], typed: [Token]) -> Bool {
  starts_with(code, typed) and is_blank(code, end_of(typed, typed.size), code.size)
}
