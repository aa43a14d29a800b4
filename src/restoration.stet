// States the harm of showing something lost as surviving, in the characters that the editor typed.
import ./damage { are_brackets_paired, depth, is_leaf, recorded_leaves }
import ./spelling { end_of }
import ./tokens { Symbol, Token }
import ./tree { Leaf }

// There's a `[` at `start` that isn't a `[#`, and every `]` from there to `end` is that of a `#]`.
pub spec fn is_still_open(code: [u8], start: Int, end: Int) -> Bool {
  0 <= start < end <= code.size
    and code[start] == '['
    and (start + 1 == code.size or code[start + 1] != '#')
    and every i in start + 1..end {
      if code[i] == ']' { i >= 2 and code[i - 1] == '#' and code[i - 2] != '[' }
    }
}

// The leaf is what this symbol stands for on a surface that's lost.
pub spec fn is_lost_as(symbol: Symbol, leaf: Leaf) -> Bool {
  match leaf {
    :sign(sign) => symbol == :sign(sign.number) and sign.condition == :restored
    :gap(gap) => symbol == :gap(gap)
    :ring(which, condition) => symbol == :ring(which) and condition == :restored
  }
}

// Every leaf that's typed after such a `[`, while it's still open, is lost in `leaves`.
pub spec fn shows_restorations(code: [u8], typed: [Token], leaves: [Leaf]) -> Bool {
  every at in 0..typed.size {
    every opening in 0..code.size {
      if is_leaf(typed[at].symbol) and is_still_open(code, opening, typed[at].offset) {
        leaves.get(leaf_count(typed[..at])) is some(leaf) and is_lost_as(typed[at].symbol, leaf)
      }
    }
  }
}

pub spec fn leaf_count(typed: [Token]) -> Int { typed.count(token => is_leaf(token.symbol)) }

pub proof fn recorded_leaves_show_restorations(code: [u8], typed: [Token]) {
  require spelling.spells(code, typed), are_brackets_paired(typed)
  claim shows_restorations(code, typed, recorded_leaves(typed))

  prove every at in 0..typed.size {
    every opening in 0..code.size {
      if is_leaf(typed[at].symbol) and is_still_open(code, opening, typed[at].offset) {
        recorded_leaves(typed).get(leaf_count(typed[..at])) is some(leaf)
          and is_lost_as(typed[at].symbol, leaf)
      }
    }
  } by {
    stays_open(code, typed, opening, at)
    earlier_leaves_come_first(typed, at + 1)
  }
}

proof fn stays_open(code: [u8], typed: [Token], opening: Int, count: Int) {
  require spelling.starts_with(code, typed), are_brackets_paired(typed), 0 <= count <= typed.size
  claim if is_still_open(code, opening, end_of(typed, count)) {
    depth(typed[..count], :restoration) == 1
  }

  if count > 0 { stays_open(code, typed, opening, count - 1) }
}

proof fn earlier_leaves_come_first(typed: [Token], count: Int) {
  require 0 <= count <= typed.size
  claim recorded_leaves(typed[..count]).is_prefix_of(recorded_leaves(typed))
  claim recorded_leaves(typed[..count]).size == leaf_count(typed[..count])
}
