// Reads the line ends of the Manuel de Codage, so that the parser sees just a `!` between lines,
// and proves that the way they're typed makes no difference to what's read.
//
// The brackets are gone by now, so one can stand inside a `-!`.
import ./damage { Item, Piece, pieces_of, leaves_among }
import ./grammar { Phrase }
import ./grouping { read }
import ./tokens
import ./tree { Kind, Leaf, Part, leaves_of }

// Turns each `-!` into a `!`, at the offset of its `-`.
pub fn shorten(take items: List<Item>) -> List<Item> {
  claim leaves_among(result) == leaves_among(items)
  claim pieces_of(result) == grammar.with_short_line_ends(pieces_of(items))

  var kept = List<Item>()
  for at, item in take items {
    invariant leaves_among(kept) == leaves_among((old items)[..at])
    invariant pieces_of(kept) == grammar.with_short_line_ends(pieces_of(old items)[..at])

    if item.content is :mark(:next_line) and kept.last()?.content is some(:mark(:next_block)) {
      kept[kept.size - 1].content = :mark(:next_line)
    } else {
      kept.push(item)
    }
  }

  kept
}

// Removes one `!` from the end, if there is one, and returns its offset.
pub fn remove_last(edit items: List<Item>) -> Size? {
  claim leaves_among(items) == leaves_among(old items)
  claim pieces_of(items) == grammar.without_last_line_end(pieces_of(old items))

  if items.last()?.content is not some(:mark(:next_line)) { return none }
  items.pop()?.offset
}

// No `-` comes just before a `!`, and the last piece is neither of those.
spec fn has_normal_line_ends(pieces: [Piece]) -> Bool {
  pieces.size > 0
    and pieces[0] is not :mark(:next_line)
    and pieces[pieces.size - 1] is not :mark(:next_line | :next_block)
    and every i in 1..pieces.size {
      not (pieces[i - 1] is :mark(:next_block) and pieces[i] is :mark(:next_line))
    }
}

proof fn part_is_normal(phrase: Phrase, kind: Kind, depth: Int) {
  require grammar.is_part_of(phrase, kind, depth)
  claim has_normal_line_ends(grammar.written(phrase))

  match phrase {
    :sign(_) | :gap(_) => {}
    :enclosed(inner) => part_is_normal(inner, :line, depth + 1)
    :cartouche(_, blocks, _) => parts_are_normal(blocks, :cartouche, depth)
    :joined(inner, parts) => parts_are_normal(parts, inner, depth)
  }
}

proof fn parts_are_normal(parts: [Phrase], kind: Kind, depth: Int) {
  require parts.size > 0, every part in parts { grammar.is_part_of(part, kind, depth) }
  claim has_normal_line_ends(grammar.written_parts(kind, parts))

  part_is_normal(parts[0], kind, depth)
  if parts.size > 1 { parts_are_normal(parts[1..], kind, depth) }
}

proof fn normal_is_already_short(pieces: [Piece], count: Int) {
  require has_normal_line_ends(pieces), 0 <= count <= pieces.size
  claim grammar.with_short_line_ends(pieces[..count]) == pieces[..count]

  if count > 0 { normal_is_already_short(pieces, count - 1) }
}

// A code in normal form is correct just as it's typed, so none of its marks is dropped.
pub proof fn normal_forms_are_correct(phrase: Phrase, pieces: [Piece]) {
  require grammar.has_normal_form(phrase, pieces)
  claim grammar.is_typed_as(phrase, pieces)

  if phrase is :joined(_, lines) { parts_are_normal(lines, :inscription, 0) }
  normal_is_already_short(pieces, pieces.size)
}

// Take a code in normal form. If another differs only in its line ends, and its brackets mark the
// same leaves, the two are read as exactly the same inscription.
pub proof fn line_ends_keep_reading(normal: Str, other: Str, phrase: Phrase) {
  claim if read(normal) returns inscription and tokens.split(other) returns typed {
    if grammar.has_normal_form(phrase, damage.without_brackets(tokens.split(normal)))
        and grammar.is_typed_as(phrase, damage.without_brackets(typed))
        and damage.are_brackets_paired(typed)
        and damage.recorded_leaves(typed) == leaves_of(inscription) {
      read(other) returns same and same == inscription
    }
  }

  if grammar.has_normal_form(phrase, grammar.written(phrase)) {
    normal_forms_are_correct(phrase, grammar.written(phrase))
  }

  if read(normal) returns first and read(other) returns second {
    groups_and_leaves_settle_part(first, second, [], [])
  }
}

// The rests are whatever leaves follow each part.
proof fn groups_and_leaves_settle_part(a: Part, b: Part, a_rest: [Leaf], b_rest: [Leaf]) {
  claim if grammar.groups_of(a) == grammar.groups_of(b)
      and leaves_of(a) + a_rest == leaves_of(b) + b_rest {
    a == b and a_rest == b_rest
  }

  if a is :group(_, parts) and b is :group(_, others) {
    groups_and_leaves_settle_parts(parts, others, a_rest, b_rest)
  }
}

proof fn groups_and_leaves_settle_parts(a: [Part], b: [Part], a_rest: [Leaf], b_rest: [Leaf]) {
  claim if a.map(part => grammar.groups_of(part)) == b.map(part => grammar.groups_of(part))
      and a.flat_map(part => leaves_of(part)) + a_rest
        == b.flat_map(part => leaves_of(part)) + b_rest {
    a == b and a_rest == b_rest
  }

  if a.size > 0 and b.size > 0 {
    groups_and_leaves_settle_part(
      a[0],
      b[0],
      a[1..].flat_map(part => leaves_of(part)) + a_rest,
      b[1..].flat_map(part => leaves_of(part)) + b_rest,
    )
    groups_and_leaves_settle_parts(a[1..], b[1..], a_rest, b_rest)
  }
}
