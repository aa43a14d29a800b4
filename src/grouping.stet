// Rebuilds the groups of signs from the marks between them.
import ./damage { Item, Sign }
import ./mistakes { Mistake }
import ./tokens { Mark }

// No wall comes near this. It keeps a runaway code from overflowing the stack.
const max_nesting = 100

// The kinds of group, from the one whose mark binds most loosely to the one that binds most
// tightly. A line's parts are its blocks.
pub table Kind | joined_by: Mark {
  inscription  | :next_line
  line         | :next_block
  stack        | :above
  row          | :beside
}

pub type Part = sign(Sign) | group(Kind, List<Part>)

// The signs in reading order.
pub spec fn signs_of(part: Part) -> [Sign] {
  match part {
    :sign(sign) => [sign]
    :group(_, parts) => parts.flat_map(inner => signs_of(inner))
  }
}

pub fn Part.signs(self) -> List<Sign> {
  claim result == signs_of(self)

  match self {
    :sign(sign) => [sign]
    :group(_, parts) => parts.flat_map(part => part.signs())
  }
}

// `end` is the size of the code, which is where a mistake is if something is missing at its end.
type Parser { items: [Item], end: Size, at: Size = 0 } where at <= items.size

spec fn Parser.signs_read(self) -> [Sign] { damage.signs_among(@items[..@at]) }

fn Parser.offset(self) -> Size { @items.get(@at)?.offset else @end }

fn Parser.eat(edit self, mark: Mark) -> Bool {
  claim @items == old @items and @signs_read() == old @signs_read()

  is_next = @items.get(@at)?.content == some(:mark(mark))
  if is_next { @at += 1 }
  is_next
}

// Reads one sign, or whatever is in a pair of parentheses.
fn Parser.read_operand(edit self, depth: Size) -> Part {
  claim @items == old @items
  claim if succeeds { @signs_read() == old @signs_read() + signs_of(result) }

  offset = @offset()
  if @items.get(@at)?.content is some(:sign(sign)) {
    @at += 1
    return :sign(sign)
  }

  if not @eat(:open_group) { fail Mistake { problem: :expected_sign, offset } }
  if depth >= max_nesting { fail Mistake { problem: :too_deep, offset } }
  inside = @read_group(:stack, depth + 1)
  if not @eat(:close_group) { fail Mistake { problem: :unclosed_group, offset: @offset() } }
  inside
}

fn Parser.read_group(edit self, kind: Kind, depth: Size) -> Part {
  claim @items == old @items
  claim if succeeds { @signs_read() == old @signs_read() + signs_of(result) }

  var parts = List<Part>()
  loop {
    invariant @signs_read() == old @signs_read() + parts.flat_map(part => signs_of(part))

    parts.push(match kind {
      :inscription => @read_group(:line, depth)
      :line => @read_group(:stack, depth)
      :stack => @read_group(:row, depth)
      :row => @read_operand(depth)
    })

    if not @eat(kind.joined_by) { break }
  }

  // A stack or a row of one part is just that part. A line stays a line, however short it is.
  if parts.size == 1 and kind is :stack | :row { return parts.remove(0) }
  :group(kind, parts)
}

// Returns the whole inscription, as a group of lines.
fn parse(items: [Item], end: Size) -> Part {
  claim if succeeds { signs_of(result) == damage.signs_among(items) }

  var parser = Parser { items, end }
  inscription = parser.read_group(:inscription, 0)
  extra = items.get(parser.at) else return inscription
  fail Mistake {
    problem: if extra.content is :mark(:close_group) { :never_opened } else { :expected_mark },
    offset: extra.offset,
  }
}

// Reads a typed code.
pub fn read(code: Str) -> Part {
  claim if succeeds {
    signs_of(result) == damage.recorded_signs(tokens.split(code))
  }

  parse(damage.attach(tokens.split(code)), code.size)
}
