// Says which codes are correct and what groups they have, for the claims about `grouping.read`.
// It goes from the groups to the marks, which is the opposite way to the reader, and it has no
// damage brackets in it at all.
import ./damage { Piece }
import ./tokens { Gap }
import ./tree { Kind, Part }

// A code as its author thinks of it. `enclosed` is in parentheses, and a cartouche's Bools say
// whether a `-` is typed just inside its `<` and its `>`.
pub spec type Phrase =
  | sign(Text)
  | gap(Gap)
  | enclosed(Phrase)
  | cartouche(Bool, List<Phrase>, Bool)
  | joined(Kind, List<Phrase>)

pub spec fn dash_if(is_typed: Bool) -> [Piece] {
  if is_typed { [:mark(:next_block)] } else { [] }
}

pub spec fn mark_between(kind: Kind) -> Piece {
  match kind {
    :inscription => :mark(:next_line)
    :line | :cartouche => :mark(:next_block)
    :stack => :mark(:above)
    :row => :mark(:beside)
  }
}

pub spec fn written(phrase: Phrase) -> [Piece] {
  match phrase {
    :sign(number) => [:sign(number)]
    :gap(gap) => [:gap(gap)]
    :enclosed(inner) => [Piece.mark(:open_group)] + written(inner) + [Piece.mark(:close_group)]
    :cartouche(has_first_dash, blocks, has_last_dash) => [Piece.ring(:start)]
      + dash_if(has_first_dash)
      + written_parts(:cartouche, blocks)
      + dash_if(has_last_dash)
      + [Piece.ring(:end)]
    :joined(kind, parts) => written_parts(kind, parts)
  }
}

pub spec fn written_parts(kind: Kind, parts: [Phrase]) -> [Piece] {
  if parts.size == 0 { return [] }
  if parts.size == 1 { return written(parts[0]) }
  written(parts[0]) + [mark_between(kind)] + written_parts(kind, parts[1..])
}

// `depth` is how many parentheses are open around the phrase.
pub spec fn is_group(phrase: Phrase, kind: Kind, depth: Int) -> Bool {
  phrase is :joined(joined_as, parts)
    and joined_as == kind
    and parts.size > 0
    and every part in parts { is_part_of(part, kind, depth) }
}

// This is what makes one mark bind more tightly than another, and keeps a cartouche to being a
// whole block of a line.
pub spec fn is_part_of(phrase: Phrase, kind: Kind, depth: Int) -> Bool {
  match kind {
    :inscription => is_group(phrase, :line, depth)
    :line => is_group(phrase, :stack, depth)
      or (phrase is :cartouche(_, blocks, _)
        and blocks.size > 0
        and every block in blocks { is_part_of(block, :cartouche, depth) })
    :cartouche => is_group(phrase, :stack, depth)
    :stack => is_group(phrase, :row, depth)
    :row => phrase is :sign(_) | :gap(_)
      or (phrase is :enclosed(inner) and depth < 100 and is_group(inner, :stack, depth + 1))
  }
}

// The phrase is a correct inscription, and these pieces are its normal form. That has just a `!`
// between its lines, and none at the end.
pub spec fn has_normal_form(phrase: Phrase, pieces: [Piece]) -> Bool {
  is_group(phrase, :inscription, 0) and written(phrase) == pieces
}

// A `!` in place of each `-!`. Only one `-` goes, so `--!` is still wrong.
pub spec fn with_short_line_ends(pieces: [Piece]) -> [Piece] {
  last = pieces.last() else return []
  is_long =
    pieces.size >= 2 and pieces[pieces.size - 2] is :mark(:next_block) and last is :mark(:next_line)
  with_short_line_ends(pieces[..pieces.size - if is_long { 2 } else { 1 }]) + [last]
}

pub spec fn without_last_line_end(pieces: [Piece]) -> [Piece] {
  if pieces.last() is some(:mark(:next_line)) { pieces[..pieces.size - 1] } else { pieces }
}

// Any line may end in `-!`, and the last may have a line end too.
pub spec fn is_typed_as(phrase: Phrase, pieces: [Piece]) -> Bool {
  has_normal_form(phrase, without_last_line_end(with_short_line_ends(pieces)))
}

// A Part without its damage.
pub spec type Groups = leaf(Piece) | group(Kind, List<Groups>)

pub spec fn groups_of(part: Part) -> Groups {
  match part {
    :leaf(leaf) => :leaf(damage.piece_of(leaf))
    :group(kind, parts) => :group(kind, parts.map(inner => groups_of(inner)))
  }
}

// Parentheses make no group of their own, and nor does a stack or a row of one part.
pub spec fn meaning(phrase: Phrase) -> Groups {
  match phrase {
    :sign(number) => :leaf(:sign(number))
    :gap(gap) => :leaf(:gap(gap))
    :enclosed(inner) => meaning(inner)
    :cartouche(_, blocks, _) => {
      inside = blocks.map(block => meaning(block))
      :group(:cartouche, [Groups.leaf(:ring(:start))] + inside + [Groups.leaf(:ring(:end))])
    }
    :joined(:stack | :row, [only]) => meaning(only)
    :joined(kind, parts) => :group(kind, parts.map(part => meaning(part)))
  }
}
