// Finds the phrase that some signs and marks were written from, and proves that there's only one.
// The reader's proof goes through this, but what's claimed of `grouping.read` doesn't depend on it.
import ./damage { Piece }
import ./grammar { Phrase, dash_if, is_group, is_part_of, mark_between, written, written_parts }
import ./tree { Kind }

// What's at the start of some pieces, and what's left after it.
pub spec data Found { phrase: Phrase, rest: List<Piece> }
pub spec data FoundParts { parts: List<Phrase>, rest: List<Piece> }

// How many marks bind more tightly than this kind's. It shows that a search ends, since one that
// comes back to the same function has either used up a piece or gone on to a tighter mark.
pub spec fn looseness(kind: Kind) -> Int {
  match kind {
    :inscription => 3
    :line | :cartouche => 2
    :stack => 1
    :row => 0
  }
}

pub spec fn find_part(pieces: [Piece], kind: Kind, depth: Int) -> Found? {
  decreases (pieces.size, looseness(kind), 0)
  claim if result is some(found) {
    is_part_of(found.phrase, kind, depth) and written(found.phrase) + found.rest == pieces
  }

  match kind {
    :inscription => find_group(pieces, :line, depth)
    :line if pieces.first() == some(:ring(:start)) => find_cartouche(pieces, depth)
    :line | :cartouche => find_group(pieces, :stack, depth)
    :stack => find_group(pieces, :row, depth)
    :row => {
      first = try pieces.first()
      if first is :sign(number) { return Found { phrase: :sign(number), rest: pieces[1..] } }
      if first is :gap(gap) { return Found { phrase: :gap(gap), rest: pieces[1..] } }
      if first != :mark(:open_group) or depth >= 100 { return none }
      inside = try find_group(pieces[1..], :stack, depth + 1)
      if inside.rest.first() != some(:mark(:close_group)) { return none }
      Found { phrase: :enclosed(inside.phrase), rest: inside.rest[1..] }
    }
  }
}

pub spec fn has_dash(pieces: [Piece]) -> Bool { pieces.first() == some(:mark(:next_block)) }

pub spec fn after_dash(pieces: [Piece]) -> [Piece] {
  if has_dash(pieces) { pieces[1..] } else { pieces }
}

pub spec fn find_cartouche(pieces: [Piece], depth: Int) -> Found? {
  decreases (pieces.size, 0, 0)
  claim if result is some(found) {
    is_part_of(found.phrase, :line, depth) and written(found.phrase) + found.rest == pieces
  }

  if pieces.first() != some(:ring(:start)) { return none }
  inside = try find_parts(after_dash(pieces[1..]), :cartouche, depth)
  closing = after_dash(inside.rest)
  if closing.first() != some(:ring(:end)) { return none }
  Found {
    phrase: :cartouche(has_dash(pieces[1..]), inside.parts, has_dash(inside.rest)),
    rest: closing[1..],
  }
}

// The rest begins with a mark that joins another part to a group of this kind.
pub spec fn goes_on(rest: [Piece], kind: Kind) -> Bool {
  rest.first() == some(mark_between(kind))
    and not (kind is :cartouche and rest.get(1) == some(:ring(:end)))
}

pub spec fn find_parts(pieces: [Piece], kind: Kind, depth: Int) -> FoundParts? {
  decreases (pieces.size, looseness(kind), 1)
  claim if result is some(found) {
    found.parts.size > 0
      and (every part in found.parts { is_part_of(part, kind, depth) })
      and written_parts(kind, found.parts) + found.rest == pieces
  }

  first = try find_part(pieces, kind, depth)
  if not goes_on(first.rest, kind) {
    return FoundParts { parts: [first.phrase], rest: first.rest }
  }

  others = try find_parts(first.rest[1..], kind, depth)
  FoundParts { parts: [first.phrase] + others.parts, rest: others.rest }
}

pub spec fn find_group(pieces: [Piece], kind: Kind, depth: Int) -> Found? {
  decreases (pieces.size, looseness(kind), 2)
  claim if result is some(found) {
    is_group(found.phrase, kind, depth) and written(found.phrase) + found.rest == pieces
  }

  found = try find_parts(pieces, kind, depth)
  Found { phrase: :joined(kind, found.parts), rest: found.rest }
}

// The rest doesn't begin with a mark that binds more tightly than this kind's.
spec fn ends_part(rest: [Piece], kind: Kind) -> Bool {
  every inner: Kind {
    if looseness(inner) < looseness(kind) { not goes_on(rest, inner) }
  }
}

spec fn ends_group(rest: [Piece], kind: Kind) -> Bool {
  ends_part(rest, kind) and not goes_on(rest, kind)
}

// No part starts with a `>`, so a `-` between blocks isn't taken for one just inside a ring's end.
spec fn may_start_part(pieces: [Piece]) -> Bool { pieces.size > 0 and pieces[0] != :ring(:end) }

proof fn finds_part(phrase: Phrase, kind: Kind, depth: Int, rest: [Piece]) {
  require is_part_of(phrase, kind, depth), ends_part(rest, kind)
  decreases (written(phrase).size, looseness(kind), 0)
  claim find_part(written(phrase) + rest, kind, depth) == some(Found { phrase, rest })
  claim may_start_part(written(phrase))

  match phrase {
    :sign(_) | :gap(_) => {}
    :enclosed(inner) => finds_group(inner, :stack, depth + 1, [Piece.mark(:close_group)] + rest)
    :cartouche(_, blocks, has_last_dash) => {
      finds_parts(blocks, :cartouche, depth, dash_if(has_last_dash) + [Piece.ring(:end)] + rest)
    }
    :joined(inner, _) => finds_group(phrase, inner, depth, rest)
  }
}

proof fn finds_parts(parts: [Phrase], kind: Kind, depth: Int, rest: [Piece]) {
  require parts.size > 0, every part in parts { is_part_of(part, kind, depth) }
  require ends_group(rest, kind)
  decreases (written_parts(kind, parts).size, looseness(kind), 1)
  claim find_parts(written_parts(kind, parts) + rest, kind, depth)
    == some(FoundParts { parts, rest })
  claim may_start_part(written_parts(kind, parts))

  if parts.size == 1 {
    finds_part(parts[0], kind, depth, rest)
  } else {
    finds_part(parts[0], kind, depth, [mark_between(kind)] + written_parts(kind, parts[1..]) + rest)
    finds_parts(parts[1..], kind, depth, rest)
  }
}

pub proof fn finds_group(phrase: Phrase, kind: Kind, depth: Int, rest: [Piece]) {
  require is_group(phrase, kind, depth), ends_group(rest, kind)
  decreases (written(phrase).size, looseness(kind), 2)
  claim find_group(written(phrase) + rest, kind, depth) == some(Found { phrase, rest })
  claim may_start_part(written(phrase))

  if phrase is :joined(_, parts) { finds_parts(parts, kind, depth, rest) }
}
