// Generates inscriptions for tests, and types them out as the mission would.
import ./damage { Condition, Sign }
import ./grouping { Kind, Part }
import ./proportions { Length, Proportions }

pub table Glyph | number: Str {
  square        | "A1"
  flat          | "N35"
  tall          | "M17"
  small         | "X1"
  oversized     | "Aa15"
}

pub const proportions_csv = """
  sign,width,height
  A1,1,1
  N35,1,0.2
  M17,0.3,1
  X1,0.4,0.3
  Aa15,2.1,1.3
  """

pub fn supplied() -> Proportions { proportions.parse(proportions_csv) }

// Lengths at and near the limits, and on each side of the size at which a sign starts to shrink.
pub table Edge | length: Length {
  least        | 0.0001
  next_least   | 0.0002
  speck        | 0.008
  full         | 1
  over_full    | 1.0001
  large        | 20
  next_largest | 99.9999
  largest      | 100
}

pub type DrawnLength = edge(Edge) | any_length(Length)
pub type DrawnProportion = square(DrawnLength) | oblong(DrawnLength, DrawnLength)

// A proportion for each Glyph, in place of its usual one.
pub type DrawnProportions = [DrawnProportion; 5]

fn DrawnLength.length(self) -> Length {
  match self {
    :edge(edge) => edge.length
    :any_length(length) => length
  }
}

pub fn supplied_as(drawn: DrawnProportions) -> Proportions {
  rows = Glyph.all.map(glyph => match drawn[Int(glyph)] {
    :square(side) => "{glyph.number},{side.length()},{side.length()}"
    :oblong(width, height) => "{glyph.number},{width.length()},{height.length()}"
  })

  proportions.parse("sign,width,height\n{rows.join("\n")}")
}

pub type Shape = sign(Glyph, Condition) | stack(Shapes) | row(Shapes)
pub data Shapes { first: Shape, second: Shape, third: Shape? }
pub type Line = List<Shape> where 1 <= it.size <= 5
pub type Wall = List<Line> where 1 <= it.size <= 3

fn Shapes.parts(self) -> List<Part> {
  var parts: List<Part> = [@first.part(), @second.part()]
  if @third is some(third) { parts.push(third.part()) }
  parts
}

fn Shape.part(self) -> Part {
  match self {
    :sign(glyph, condition) => :sign(Sign { number: glyph.number, condition })
    :stack(shapes) => :group(:stack, shapes.parts())
    :row(shapes) => :group(:row, shapes.parts())
  }
}

pub fn grouping_of(wall: Wall) -> Part {
  :group(:inscription, wall.map(line => Part.group(:line, line.map(shape => shape.part()))))
}

table brackets(condition: Condition) -> (Str, Str) {
  :intact   => ("", "")
  :damaged  => ("[#", "#]")
  :restored => ("[", "]")
}

table joint(kind: Kind) -> Str {
  :inscription => "!"
  :line        => "-"
  :stack       => ":"
  :row         => "*"
}

// A bracket stays open until a sign in another condition comes, so most cut across groups.
fn type_out(part: Part, edit code: Text, edit current: Condition) {
  match part {
    :sign(sign) => {
      if sign.condition != current {
        code.add("{brackets(current).1}{brackets(sign.condition).0}")
      }

      current = sign.condition
      code.add(sign.number)
    }
    :group(kind, parts) => for at, inner in parts {
      if at > 0 { code.add(joint(kind)) }
      needs_parentheses = inner is :group(inner_kind, _) and Int(inner_kind) <= Int(kind)
      if needs_parentheses { code.add("(") }
      type_out(inner, edit code, edit current)
      if needs_parentheses { code.add(")") }
    }
  }
}

pub fn code_of(wall: Wall) -> Text {
  var code = "", current = Condition.intact
  type_out(grouping_of(wall), edit code, edit current)
  code + brackets(current).1
}
