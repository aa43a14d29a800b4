// Reads a typed code as a tree, by taking it through each stage in turn. The claims here say what
// the stages do together.
import ./damage
import ./grammar { Phrase }
import ./line_ends
import ./parser
import ./restoration
import ./spelling
import ./tokens { Token }
import ./tree { Part, leaves_of }

pub fn read(code: Str) -> Part {
  claim if succeeds {
    leaves_of(result) == damage.recorded_leaves(tokens.split(code))
  }

  // A leaf between a typed `[` and its `]` never passes for one that survives.
  claim if succeeds {
    restoration.shows_restorations(code, tokens.split(code), leaves_of(result))
  }

  // Only a correct code is read.
  claim if succeeds {
    typed = tokens.split(code)
    spelling.spells(code, typed)
      and damage.are_brackets_paired(typed)
      and any phrase: Phrase { grammar.is_typed_as(phrase, damage.without_brackets(typed)) }
  }

  // Every correct code is read, with the groups that its marks give and the damage that its
  // brackets give.
  claim every typed: List<Token> {
    every phrase: Phrase {
      if spelling.spells(code, typed)
          and damage.are_brackets_paired(typed)
          and grammar.is_typed_as(phrase, damage.without_brackets(typed)) {
        succeeds
          and grammar.groups_of(result) == grammar.meaning(phrase)
          and leaves_of(result) == damage.recorded_leaves(typed)
      }
    }
  }

  split_code = tokens.split(code)
  var items = line_ends.shorten(damage.attach(split_code))
  proof restoration.recorded_leaves_show_restorations(code, split_code)
  end = line_ends.remove_last(edit items) else code.size
  parser.parse(items, end)
}

// Adding, moving or removing brackets never changes a grouping.
pub proof fn brackets_keep_groups(one: Str, other: Str) {
  claim if read(one) returns first and read(other) returns second {
    if damage.without_brackets(tokens.split(one)) == damage.without_brackets(tokens.split(other)) {
      grammar.groups_of(first) == grammar.groups_of(second)
    }
  }
}
