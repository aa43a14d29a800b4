// The harm that rule 4 guards against, stated in the characters that the editor typed.
import ./damage { Sign, are_brackets_paired, depth, recorded_signs }
import ./spelling { end_of }
import ./tokens { Token }

// There's a `[` at `start` that isn't a `[#`, and every `]` from there to `end` is that of a `#]`.
pub spec fn is_still_open(code: [u8], start: Int, end: Int) -> Bool {
  0 <= start < end <= code.size
    and code[start] == '['
    and (start + 1 == code.size or code[start + 1] != '#')
    and every i in start + 1..end {
      if code[i] == ']' { i >= 2 and code[i - 1] == '#' and code[i - 2] != '[' }
    }
}

// Every sign that's typed after such a `[`, while it's still open, is restored in `signs`.
pub spec fn shows_restorations(code: [u8], typed: [Token], signs: [Sign]) -> Bool {
  every at in 0..typed.size {
    every opening in 0..code.size {
      if typed[at].symbol is :sign(_) and is_still_open(code, opening, typed[at].offset) {
        signs.get(sign_count(typed[..at])) is some(sign) and sign.condition == :restored
      }
    }
  }
}

pub spec fn sign_count(typed: [Token]) -> Int { typed.count(token => token.symbol is :sign(_)) }

pub proof fn recorded_signs_show_restorations(code: [u8], typed: [Token]) {
  require spelling.spells(code, typed), are_brackets_paired(typed)
  claim shows_restorations(code, typed, recorded_signs(typed))

  prove every at in 0..typed.size {
    every opening in 0..code.size {
      if typed[at].symbol is :sign(_) and is_still_open(code, opening, typed[at].offset) {
        recorded_signs(typed).get(sign_count(typed[..at])) is some(sign)
          and sign.condition == :restored
      }
    }
  } by {
    stays_open(code, typed, opening, at)
    earlier_signs_come_first(typed, at + 1)
  }
}

proof fn stays_open(code: [u8], typed: [Token], opening: Int, count: Int) {
  require spelling.starts_with(code, typed), are_brackets_paired(typed), 0 <= count <= typed.size
  claim if is_still_open(code, opening, end_of(typed, count)) {
    depth(typed[..count], :restoration) == 1
  }

  if count > 0 { stays_open(code, typed, opening, count - 1) }
}

proof fn earlier_signs_come_first(typed: [Token], count: Int) {
  require 0 <= count <= typed.size
  claim recorded_signs(typed[..count]).is_prefix_of(recorded_signs(typed))
  claim recorded_signs(typed[..count]).size == sign_count(typed[..count])
}
