// Generates inscriptions for tests, types them out as the mission would, and lays them out.
import ./boxes { Node }
import ./geometry { Direction, Flow, Rect }
import ./layout { Layout }
import ./proportions { Length, Proportions }
import ./reading { Reading }
import ./tokens { Gap }
import ./tree { Condition, Kind, Leaf, Part, Sign }

pub table Glyph | number: Str {
  square        | "A1"
  flat          | "N35"
  tall          | "M17"
  small         | "X1"
  oversized     | "Aa15"
}

pub const proportions_csv = """
  sign,width,height
  A1,1,1
  N35,1,0.2
  M17,0.3,1
  X1,0.4,0.3
  Aa15,2.1,1.3
  """

pub fn supplied() -> Proportions { proportions.parse(proportions_csv) }

// Lengths at and near the limits, and on each side of the size at which a sign starts to shrink.
pub table Edge | length: Length {
  least        | 0.0001
  next_least   | 0.0002
  speck        | 0.008
  full         | 1
  over_full    | 1.0001
  large        | 20
  next_largest | 99.9999
  largest      | 100
}

pub type DrawnLength = edge(Edge) | any_length(Length)
pub type DrawnProportion = square(DrawnLength) | oblong(DrawnLength, DrawnLength)

// A proportion for each Glyph, in place of its usual one.
pub type DrawnProportions = [DrawnProportion; 5]

fn DrawnLength.length(self) -> Length {
  match self {
    :edge(edge) => edge.length
    :any_length(length) => length
  }
}

pub fn csv_of(drawn: DrawnProportions) -> Text {
  rows = Glyph.all.map(glyph => match drawn[Int(glyph)] {
    :square(side) => "{glyph.number},{side.length()},{side.length()}"
    :oblong(width, height) => "{glyph.number},{width.length()},{height.length()}"
  })

  "sign,width,height\n{rows.join("\n")}"
}

pub fn supplied_as(drawn: DrawnProportions) -> Proportions { proportions.parse(csv_of(drawn)) }

// Proportions for A1 alone, such as "1,0.5".
pub fn supplied_for_a1(proportion: Str) -> Proportions {
  proportions.parse("sign,width,height\nA1,{proportion}")
}

pub type Shape = sign(Glyph, Condition) | gap(Gap) | stack(Shapes) | row(Shapes)
pub data Shapes { first: Shape, second: Shape, third: Shape? }
pub type Inside = List<Shape> where 1 <= it.size <= 3

// A cartouche's conditions are those of its ring's two ends.
pub type Block = shape(Shape) | cartouche(Condition, Inside, Condition)
pub type Line = List<Block> where 1 <= it.size <= 5
pub type Wall = List<Line> where 1 <= it.size <= 3

fn Shapes.parts(self) -> List<Part> {
  var parts: List<Part> = [@first.part(), @second.part()]
  if @third is some(third) { parts.push(third.part()) }
  parts
}

fn Shape.part(self) -> Part {
  match self {
    :sign(glyph, condition) => :leaf(:sign(Sign { number: glyph.number, condition }))
    :gap(gap) => :leaf(:gap(gap))
    :stack(shapes) => :group(:stack, shapes.parts())
    :row(shapes) => :group(:row, shapes.parts())
  }
}

fn Block.part(self) -> Part {
  match self {
    :shape(shape) => shape.part()
    :cartouche(first, inside, last) => {
      var parts = inside.map(shape => shape.part())
      parts.insert(0, :leaf(:ring(:start, first)))
      parts.push(:leaf(:ring(:end, last)))
      :group(:cartouche, parts)
    }
  }
}

pub fn grouping_of(wall: Wall) -> Part {
  :group(:inscription, wall.map(line => Part.group(:line, line.map(block => block.part()))))
}

pub fn leaves_in(part: Part) -> List<Leaf> {
  match part {
    :leaf(leaf) => [leaf]
    :group(_, parts) => parts.flat_map(inner => leaves_in(inner))
  }
}

pub data PlacedSign { sign: Sign, area: Rect, box: Rect }

pub fn signs_in(node: Node) -> List<PlacedSign> {
  node.leaves().filter_map(placed => {
    if placed.leaf is :sign(sign) {
      PlacedSign { sign, area: placed.area, box: placed.box }
    } else {
      none
    }
  })
}

// A gap has no condition.
pub fn condition_of(leaf: Leaf) -> Condition? {
  match leaf {
    :sign(sign) => sign.condition
    :gap(_) => none
    :ring(_, condition) => condition
  }
}

table brackets(condition: Condition) -> (Str, Str) {
  :intact   => ("", "")
  :damaged  => ("[#", "#]")
  :restored => ("[", "]")
}

table joint(kind: Kind) -> Str {
  :inscription        => "!"
  :line or :cartouche => "-"
  :stack              => ":"
  :row                => "*"
}

fn text_of(leaf: Leaf) -> Text {
  match leaf {
    :sign(sign) => sign.number
    :gap(:square) => "//"
    :gap(:quarter) => "/"
    :ring(:start, _) => "<"
    :ring(:end, _) => ">"
  }
}

// A bracket stays open until a leaf in another condition comes, so most cut across groups.
fn type_out(part: Part, edit code: Text, edit current: Condition) {
  match part {
    :leaf(leaf) => {
      condition = condition_of(leaf) else current
      if condition != current { code.add("{brackets(current).1}{brackets(condition).0}") }
      current = condition
      code.add(text_of(leaf))
    }
    :group(kind, parts) => for at, inner in parts {
      is_at_ring = kind is :cartouche and (at == 1 or at == parts.size - 1)
      if at > 0 and not is_at_ring { code.add(joint(kind)) }
      needs_parentheses = inner is :group(inner_kind, _) and Int(inner_kind) <= Int(kind)
      if needs_parentheses { code.add("(") }
      type_out(inner, edit code, edit current)
      if needs_parentheses { code.add(")") }
    }
  }
}

pub fn code_of(wall: Wall) -> Text {
  var code = "", current = Condition.intact
  type_out(grouping_of(wall), edit code, edit current)
  code + brackets(current).1
}

pub fn lay_out(
  code: Str,
  direction: Direction = :left_to_right,
  flow: Flow = :lines,
  using: Proportions = supplied(),
) -> Layout {
  Layout.of(Reading.of(code), using, direction, flow)
}

// Returns none if a sign or a gap would shrink to nothing. Any other refusal is a failure.
pub fn lay_out_if_it_fits(
  code: Str,
  direction: Direction,
  flow: Flow,
  using: Proportions,
) -> Layout? {
  lay_out(code, direction, flow, using) catch layout.TooSmall(_) { return none }
}

// Does the same for a wall, with the usual proportions if none were drawn.
pub fn lay_out_drawn(
  wall: Wall,
  drawn: DrawnProportions?,
  direction: Direction,
  flow: Flow,
) -> Layout? {
  using = drawn.map(each => supplied_as(each)) else supplied()
  lay_out_if_it_fits(code_of(wall), direction, flow, using)
}

// What may be typed between any two leaves or marks. A bracket closes if one of its kind is open.
pub type Insertion = restoration | damage | space
pub type Insertions = List<(u8, Insertion)> where it.size <= 24

// A code, and the condition that its author meant each leaf to have.
pub data Annotated { code: Text = "", conditions: List<Condition?> = [] }

// `opened_at` is how many leaves had been typed when the bracket opened.
data Pair { opening: Str, closing: Str, opened_at: Int? = none }

// Does nothing if that would leave a bracket with no leaf inside it.
fn Annotated.open_or_close(edit self, edit pair: Pair, leaf_count: Int) {
  typed = @conditions.size
  if pair.opened_at is some(start) {
    if start == typed { return }

    // Without the space, this would be typing `[#` and then `]`.
    if @code.ends_with("[") and pair.closing == "#]" { @code.add(" ") }
    @code.add(pair.closing)
    pair.opened_at = none
  } else if typed < leaf_count {
    @code.add(pair.opening)
    pair.opened_at = typed
  }
}

const marks = ascii_set("!-:*()")
const bracket_characters = ascii_set("[]#")

// The wall's code with no brackets in it.
pub fn bare_code_of(wall: Wall) -> Text { code_of(wall).split_in(bracket_characters).join("") }

// Which lines end in `-!`, and whether the last has a line end.
pub data LineEnds { is_long: [Bool; 3] = [false; 3], has_last: Bool = false }

fn with_line_ends(code: Str, ends: LineEnds) -> Text {
  lines = code.split('!').list()
  var typed = ""
  for at, line in lines {
    typed.add(line)
    if at < lines.size - 1 or ends.has_last {
      typed.add(if ends.is_long[at] { "-!" } else { "!" })
    }
  }

  typed
}

// Types brackets on either side of any leaf, mark or parenthesis, with the two kinds overlapping.
pub fn annotated(wall: Wall, insertions: Insertions, ends: LineEnds = LineEnds {}) -> Annotated {
  var spaced = ""
  for c in with_line_ends(bare_code_of(wall), ends).bytes {
    spaced.add(if marks.has(c) or c is '<' | '>' { " {Char(c)} " } else { "{Char(c)}" })
  }

  words = spaced.words().list()
  leaf_count = leaves_in(grouping_of(wall)).size

  var typed = Annotated {}
  var lost = Pair { opening: "[", closing: "]" }, damaged = Pair { opening: "[#", closing: "#]" }
  for place in 0..=words.size {
    for (position, insertion) in insertions {
      if Int(position) % (words.size + 1) != place { continue }
      match insertion {
        :restoration => typed.open_or_close(edit lost, leaf_count)
        :damage => typed.open_or_close(edit damaged, leaf_count)
        :space => typed.code.add(" ")
      }
    }

    word = words.get(place) else break
    typed.code.add(word)
    if marks.has(word[0]) { continue }
    typed.conditions.push(match (lost.opened_at, damaged.opened_at) {
      _ if word[0] == '/' => none
      (some(_), _) => :restored
      (none, some(_)) => :damaged
      (none, none) => :intact
    })
  }

  if damaged.opened_at is not none { typed.open_or_close(edit damaged, leaf_count) }
  if lost.opened_at is not none { typed.open_or_close(edit lost, leaf_count) }
  typed
}
