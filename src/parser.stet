// Rebuilds the groups of signs from the marks between them. The damage brackets are gone by now,
// and there's just a `!` between lines.
import ./damage { Item, Piece }
import ./grammar { Phrase }
import ./mistakes { Mistake, Problem }
import ./phrasing { Found, FoundParts }
import ./tokens { End, Mark }
import ./tree { Kind, Leaf, Part, leaves_of }

// No wall comes near this. It keeps a runaway code from overflowing the stack.
const max_nesting = 100

// `end` is the offset of the code's last line end, or else its size. That's where a mistake is if
// something is missing at the end.
type Parser { items: [Item], end: Size, at: Size = 0 } where at <= items.size

spec fn Parser.leaves_read(self) -> [Leaf] { damage.leaves_among(@items[..@at]) }

spec fn Parser.rest(self) -> [Piece] { damage.pieces_of(@items)[@at..] }

// The reader returned the groups of the phrase that was found, and stopped at its end.
spec fn Parser.has_read(self, found: Found?, part: Part) -> Bool {
  found is some(it) and grammar.groups_of(part) == grammar.meaning(it.phrase) and @rest() == it.rest
}

fn Parser.offset(self) -> Size { @items.get(@at)?.offset else @end }

fn Parser.eat(edit self, mark: Mark) -> Bool {
  claim @items == old @items and @leaves_read() == old @leaves_read()
  claim result == ((old @rest()).first() == some(Piece.mark(mark)))
  claim @rest() == if result { (old @rest())[1..] } else { old @rest() }

  is_next = @items.get(@at)?.content == some(:mark(mark))
  if is_next { @at += 1 }
  is_next
}

// Whether this end of a ring comes after skipping so many items.
fn Parser.is_ring_at(self, end: End, skipped: Size) -> Bool {
  claim result == (@rest().get(skipped) == some(Piece.ring(end)))

  @items.get(@at + skipped)?.content is some(:leaf(:ring(found, _))) and found == end
}

fn Parser.read_ring(edit self, end: End) -> Part {
  claim @items == old @items
  claim succeeds == ((old @rest()).first() == some(Piece.ring(end)))
  claim if succeeds {
    @leaves_read() == old @leaves_read() + leaves_of(result)
      and grammar.groups_of(result) == :leaf(:ring(end))
      and @rest() == (old @rest())[1..]
  }

  if @items.get(@at)?.content is some(:leaf(:ring(found, condition))) and found == end {
    @at += 1
    return :leaf(:ring(end, condition))
  }

  fail Mistake { problem: :unclosed_ring, offset: @offset() }
}

// Reads one sign or gap, or whatever is in a pair of parentheses.
fn Parser.read_operand(edit self, depth: Size) -> Part {
  claim @items == old @items
  claim if succeeds { @leaves_read() == old @leaves_read() + leaves_of(result) }
  spec found = phrasing.find_part(old @rest(), :row, depth)
  claim if succeeds { @has_read(found, result) } else { found is none }

  offset = @offset()
  if @items.get(@at)?.content is some(:leaf(leaf)) and leaf is :sign(_) | :gap(_) {
    @at += 1
    return :leaf(leaf)
  }

  if @is_ring_at(:start, 0) { fail Mistake { problem: :not_whole_block, offset } }
  if not @eat(:open_group) { fail Mistake { problem: :expected_sign, offset } }
  if depth >= max_nesting { fail Mistake { problem: :too_deep, offset } }
  inside = @read_group(:stack, depth + 1)
  if not @eat(:close_group) { fail Mistake { problem: :unclosed_group, offset: @offset() } }
  inside
}

// Reads a `<`, the blocks after it and the `>`.
fn Parser.read_cartouche(edit self, depth: Size) -> Part {
  claim @items == old @items
  claim if succeeds { @leaves_read() == old @leaves_read() + leaves_of(result) }
  spec found = phrasing.find_cartouche(old @rest(), depth)
  claim if succeeds { @has_read(found, result) } else { found is none }

  start = @read_ring(:start)
  _ = @eat(:next_block)
  var parts = @read_parts(:cartouche, depth)
  _ = @eat(:next_block)
  parts.insert(0, start)
  parts.push(@read_ring(:end))
  :group(:cartouche, parts)
}

// Reads one or more parts, and the marks that join them into a group of this kind.
fn Parser.read_parts(edit self, kind: Kind, depth: Size) -> List<Part> {
  claim @items == old @items
  claim if succeeds {
    @leaves_read() == old @leaves_read() + result.flat_map(part => leaves_of(part))
  }

  spec found = phrasing.find_parts(old @rest(), kind, depth)
  claim if succeeds {
    found is some(it)
      and result.map(part => grammar.groups_of(part))
        == it.parts.map(phrase => grammar.meaning(phrase))
      and @rest() == it.rest
  } else {
    found is none
  }

  var parts = List<Part>()
  spec var phrases = List<Phrase>()
  loop {
    invariant @leaves_read() == old @leaves_read() + parts.flat_map(part => leaves_of(part))

    // The parts so far, and those that are still to be found, make up the whole phrase.
    invariant parts.map(part => grammar.groups_of(part))
      == phrases.map(phrase => grammar.meaning(phrase))
    invariant if phrasing.find_parts(@rest(), kind, depth) is some(others) {
      found == some(FoundParts { parts: phrases + others.parts, rest: others.rest })
    } else {
      found is none
    }

    spec next = phrasing.find_part(@rest(), kind, depth)
    parts.push(match kind {
      :inscription => @read_group(:line, depth)
      :line if @is_ring_at(:start, 0) => @read_cartouche(depth)
      :line | :cartouche => @read_group(:stack, depth)
      :stack => @read_group(:row, depth)
      :row => @read_operand(depth)
    })

    spec phrases = phrases + if next is some(it) { [it.phrase] } else { [] }

    // A `-` just inside a `>` joins nothing.
    if kind is :cartouche and @is_ring_at(:end, 1) { break }
    if not @eat(kind.joined_by) { break }
  }

  parts
}

fn Parser.read_group(edit self, kind: Kind, depth: Size) -> Part {
  claim @items == old @items
  claim if succeeds { @leaves_read() == old @leaves_read() + leaves_of(result) }
  spec found = phrasing.find_group(old @rest(), kind, depth)
  claim if succeeds { @has_read(found, result) } else { found is none }

  var parts = @read_parts(kind, depth)

  // A stack or a row of one part is just that part. A line stays a line, however short it is.
  if parts.size == 1 and kind is :stack | :row { return parts.remove(0) }
  :group(kind, parts)
}

// Why an item can't follow the earlier ones, which end in a whole block.
fn problem_with(extra: Item, earlier: [Item]) -> Problem {
  match extra.content {
    :mark(:close_group) | :leaf(:ring(:end, _)) => :never_opened
    :leaf(:ring(:start, _)) => :not_whole_block
    _ if earlier.last()?.content is some(:leaf(:ring(:end, _))) => :not_whole_block
    else => :expected_mark
  }
}

// Returns the whole inscription, as a group of lines.
pub fn parse(items: [Item], end: Size) -> Part {
  claim if succeeds { leaves_of(result) == damage.leaves_among(items) }
  claim if succeeds {
    any phrase: Phrase { grammar.has_normal_form(phrase, damage.pieces_of(items)) }
  }

  claim every phrase: Phrase {
    if grammar.has_normal_form(phrase, damage.pieces_of(items)) {
      succeeds and grammar.groups_of(result) == grammar.meaning(phrase)
    }
  }

  // Whatever phrase these items were written from, it's the one that's found.
  prove every phrase: Phrase {
    if grammar.has_normal_form(phrase, damage.pieces_of(items)) {
      phrasing.find_group(damage.pieces_of(items), :inscription, 0)
        == some(Found { phrase, rest: [] })
    }
  } by {
    phrasing.finds_group(phrase, :inscription, 0, [])
  }

  var parser = Parser { items, end }
  inscription = parser.read_group(:inscription, 0)
  extra = items.get(parser.at) else return inscription
  fail Mistake { problem: problem_with(extra, items[..parser.at]), offset: extra.offset }
}
