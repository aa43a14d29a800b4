// Generates inscriptions for tests, and types them out as the mission would.
import ./damage { Condition, Sign }
import ./grouping { Kind, Part }
import ./proportions { Length, Proportions }

pub table Glyph | number: Str {
  square        | "A1"
  flat          | "N35"
  tall          | "M17"
  small         | "X1"
  oversized     | "Aa15"
}

pub const proportions_csv = """
  sign,width,height
  A1,1,1
  N35,1,0.2
  M17,0.3,1
  X1,0.4,0.3
  Aa15,2.1,1.3
  """

pub fn supplied() -> Proportions { proportions.parse(proportions_csv) }

// Lengths at and near the limits, and on each side of the size at which a sign starts to shrink.
pub table Edge | length: Length {
  least        | 0.0001
  next_least   | 0.0002
  speck        | 0.008
  full         | 1
  over_full    | 1.0001
  large        | 20
  next_largest | 99.9999
  largest      | 100
}

pub type DrawnLength = edge(Edge) | any_length(Length)
pub type DrawnProportion = square(DrawnLength) | oblong(DrawnLength, DrawnLength)

// A proportion for each Glyph, in place of its usual one.
pub type DrawnProportions = [DrawnProportion; 5]

fn DrawnLength.length(self) -> Length {
  match self {
    :edge(edge) => edge.length
    :any_length(length) => length
  }
}

pub fn csv_of(drawn: DrawnProportions) -> Text {
  rows = Glyph.all.map(glyph => match drawn[Int(glyph)] {
    :square(side) => "{glyph.number},{side.length()},{side.length()}"
    :oblong(width, height) => "{glyph.number},{width.length()},{height.length()}"
  })

  "sign,width,height\n{rows.join("\n")}"
}

pub fn supplied_as(drawn: DrawnProportions) -> Proportions { proportions.parse(csv_of(drawn)) }

pub type Shape = sign(Glyph, Condition) | stack(Shapes) | row(Shapes)
pub data Shapes { first: Shape, second: Shape, third: Shape? }
pub type Line = List<Shape> where 1 <= it.size <= 5
pub type Wall = List<Line> where 1 <= it.size <= 3

fn Shapes.parts(self) -> List<Part> {
  var parts: List<Part> = [@first.part(), @second.part()]
  if @third is some(third) { parts.push(third.part()) }
  parts
}

fn Shape.part(self) -> Part {
  match self {
    :sign(glyph, condition) => :sign(Sign { number: glyph.number, condition })
    :stack(shapes) => :group(:stack, shapes.parts())
    :row(shapes) => :group(:row, shapes.parts())
  }
}

pub fn grouping_of(wall: Wall) -> Part {
  :group(:inscription, wall.map(line => Part.group(:line, line.map(shape => shape.part()))))
}

table brackets(condition: Condition) -> (Str, Str) {
  :intact   => ("", "")
  :damaged  => ("[#", "#]")
  :restored => ("[", "]")
}

table joint(kind: Kind) -> Str {
  :inscription => "!"
  :line        => "-"
  :stack       => ":"
  :row         => "*"
}

// A bracket stays open until a sign in another condition comes, so most cut across groups.
fn type_out(part: Part, edit code: Text, edit current: Condition) {
  match part {
    :sign(sign) => {
      if sign.condition != current {
        code.add("{brackets(current).1}{brackets(sign.condition).0}")
      }

      current = sign.condition
      code.add(sign.number)
    }
    :group(kind, parts) => for at, inner in parts {
      if at > 0 { code.add(joint(kind)) }
      needs_parentheses = inner is :group(inner_kind, _) and Int(inner_kind) <= Int(kind)
      if needs_parentheses { code.add("(") }
      type_out(inner, edit code, edit current)
      if needs_parentheses { code.add(")") }
    }
  }
}

pub fn code_of(wall: Wall) -> Text {
  var code = "", current = Condition.intact
  type_out(grouping_of(wall), edit code, edit current)
  code + brackets(current).1
}

// What may be typed between any two signs or marks. A bracket closes if one of its kind is open.
pub type Insertion = restoration | damage | space
pub type Insertions = List<(u8, Insertion)> where it.size <= 24

// A code, and the condition that its author meant each sign to have.
pub data Annotated { code: Text = "", conditions: List<Condition> = [] }

// `opened_at` is how many signs had been typed when the bracket opened.
data Pair { opening: Str, closing: Str, opened_at: Int? = none }

// Does nothing if that would leave a bracket with no sign inside it.
fn Annotated.open_or_close(edit self, edit pair: Pair, sign_count: Int) {
  typed = @conditions.size
  if pair.opened_at is some(start) {
    if start == typed { return }

    // Without the space, this would be typing `[#` and then `]`.
    if @code.ends_with("[") and pair.closing == "#]" { @code.add(" ") }
    @code.add(pair.closing)
    pair.opened_at = none
  } else if typed < sign_count {
    @code.add(pair.opening)
    pair.opened_at = typed
  }
}

const marks = ascii_set("!-:*()")
const bracket_characters = ascii_set("[]#")

// The wall's code with no brackets in it.
pub fn bare_code_of(wall: Wall) -> Text { code_of(wall).split_in(bracket_characters).join("") }

// Which lines end in `-!`, and whether the last has a line end.
pub data LineEnds { is_long: [Bool; 3] = [false; 3], has_last: Bool = false }

fn with_line_ends(code: Str, ends: LineEnds) -> Text {
  lines = code.split('!').list()
  var typed = ""
  for at, line in lines {
    typed.add(line)
    if at < lines.size - 1 or ends.has_last {
      typed.add(if ends.is_long[at] { "-!" } else { "!" })
    }
  }

  typed
}

// Types brackets on either side of any sign, mark or parenthesis, with the two kinds overlapping.
pub fn annotated(wall: Wall, insertions: Insertions, ends: LineEnds = LineEnds {}) -> Annotated {
  var spaced = ""
  for c in with_line_ends(bare_code_of(wall), ends).bytes {
    spaced.add(if marks.has(c) { " {Char(c)} " } else { "{Char(c)}" })
  }

  words = spaced.words().list()
  sign_count = grouping_of(wall).signs().size

  var typed = Annotated {}
  var lost = Pair { opening: "[", closing: "]" }, damaged = Pair { opening: "[#", closing: "#]" }
  for gap in 0..=words.size {
    for (position, insertion) in insertions {
      if Int(position) % (words.size + 1) != gap { continue }
      match insertion {
        :restoration => typed.open_or_close(edit lost, sign_count)
        :damage => typed.open_or_close(edit damaged, sign_count)
        :space => typed.code.add(" ")
      }
    }

    word = words.get(gap) else break
    typed.code.add(word)
    if marks.has(word[0]) { continue }
    typed.conditions.push(match (lost.opened_at, damaged.opened_at) {
      (some(_), _) => :restored
      (none, some(_)) => :damaged
      (none, none) => :intact
    })
  }

  if damaged.opened_at is not none { typed.open_or_close(edit damaged, sign_count) }
  if lost.opened_at is not none { typed.open_or_close(edit lost, sign_count) }
  typed
}
