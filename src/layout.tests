import ./mistakes
import ./samples { DrawnProportions, Insertions, LineEnds, Wall, lay_out, lay_out_if_it_fits }

// Each leaf's box, as left, top, width and height.
fn described(laid_out: Layout) -> Text {
  laid_out.root.leaves()
    .map(placed => {
      box = placed.box
      "{box.left},{box.top} {box.width()}x{box.height()}"
    })
    .join("; ")
}

fn sign_boxes(code: Str) -> Text { described(lay_out(code)) }

// These were worked out by hand.
test sign_boxes {
  "A1-M17"      => "500,500 10000x10000; 11500,500 3000x10000"
  "X1"          => "500,4000 4000x3000"
  "A1-A1!M17"   => "500,500 10000x10000; 11500,500 10000x10000; 500,11500 3000x10000"
  "N35:N35"     => "500,1750 10000x2000; 500,7250 10000x2000"
  "A1:A1"       => "250,250 5000x5000; 250,5750 5000x5000"
  "X1:N35"      => "3500,1642 4000x3000; 500,7642 10000x2000"
  "X1*A1:N35"   => "344,2906 2749x2062; 3781,500 6875x6875; 500,8437 10000x2000"
  "A1*A1:N35"   => "250,1058 5000x5000; 5750,1058 5000x5000; 500,8058 10000x2000"
  "M17*(A1:A1)" => "500,500 3000x10000; 4250,250 5000x5000; 4250,5750 5000x5000"
}

fn boxes_in_columns(code: Str) -> Text { described(lay_out(code, flow: :columns)) }

// These were worked out by hand.
test boxes_in_columns {
  "A1-X1"      => "500,500 10000x10000; 3500,11500 4000x3000"
  "X1!N35-N35" => "3500,500 4000x3000; 11500,500 10000x2000; 11500,3500 10000x2000"
  "A1:A1"      => "500,500 10000x10000; 500,11500 10000x10000"
  "A1*A1"      => "250,250 5000x5000; 5750,250 5000x5000"
  "M17*M17"    => "1250,500 3000x10000; 6750,500 3000x10000"
  "Aa15"       => "250,250 10500x6500"
}

test "a sign with no proportions is refused, and not given a default" {
  expect lay_out("A1:Z9") fails proportions.Unlisted { numbers: ["Z9"] }
}

test "each missing sign is named once, where it first appears, whatever its group or condition" {
  expect lay_out("Z9:(A1*[Z10])-!Z9-[#Z8#]*Z10-Z9a") fails proportions.Unlisted {
    numbers: ["Z9", "Z10", "Z8", "Z9a"],
  }
}

test "a missing sign is reported before an earlier one that would shrink to nothing" {
  expect outcome_with("100,0.009", "A1:A1-Z7") == "no proportions were supplied for Z7"
}

test "a sign is refused rather than left invisible" {
  expect lay_out("N35:".repeat(20_000) + "N35") fails TooSmall(small)
    and "{small}" == "N35 would shrink to nothing in its group"
}

test "every sign has a box of its supplied shape" (wall: Wall, flow: Flow) {
  signs = samples.signs_in(lay_out(samples.code_of(wall), flow: flow).root)
  expect signs.map(placed => placed.sign) == samples.grouping_of(wall).signs()
  for placed in signs {
    shape = samples.supplied().of_sign(placed.sign.number)
    skew = placed.box.width() * shape.height.units - placed.box.height() * shape.width.units
    expect skew.abs() < max(shape.width.units, shape.height.units)
  }
}

test "all lines are as high, and start at the same edge" (wall: Wall) {
  :group(_, _, lines) = lay_out(samples.code_of(wall)).root else panic("the root is a group")
  for at, line in lines {
    expect line.area().left == 0
    expect line.area().top == at * thickness and line.area().height() == thickness
  }
}

test "all columns are as wide, start at the top, and follow the writing direction" (
  wall: Wall,
  direction: Direction,
) {
  root = lay_out(samples.code_of(wall), direction, :columns).root
  :group(_, _, columns) = root else panic("the root is a group")
  for at, column in columns {
    from_left = if direction is :left_to_right { at } else { columns.size - 1 - at }
    expect column.area().top == 0
    expect column.area().left == from_left * 11_000 and column.area().width() == 11_000
  }
}

test "right to left, the first sign is at the right, and so is a short line" {
  signs = lay_out("M17-A1!M17", :right_to_left).root.leaves()
  expect signs.map(placed => (placed.box.left, placed.box.top))
    == [(11_500, 500), (500, 500), (11_500, 11_500)]
}

test "mirroring the right-to-left layout gives the other one back" (wall: Wall, flow: Flow) {
  forward = lay_out(samples.code_of(wall), :left_to_right, flow).root
  backward = lay_out(samples.code_of(wall), :right_to_left, flow).root
  expect backward.area() == forward.area()
  expect backward.mirrored(backward.area().width()) == forward
}

fn outcome_with(proportion: Str, code: Str) -> Text {
  supplied = samples.supplied_for_a1(proportion)
  laid_out = lay_out(code, using: supplied) catch e { return "{e}" }
  described(laid_out)
}

// These were worked out by hand. A sign that's 100 high shrinks by 1.1/100.1, which is 1/91.
test outcome_with {
  "0.0001,0.0001", "A1-A1" => "500,5499 1x1; 1501,5499 1x1"
  "100,100", "A1-A1"       => "5,5 10989x10989; 11005,5 10989x10989"
  "100,100", "A1:A1"       => "3,3 5494x5494; 3,5503 5494x5494"
  "100,0.0001", "A1"       => "500,5499 1000000x1"
  "0.0001,1", "A1"         => "500,500 1x10000"
  "0.0091,100", "A1"       => "5,5 1x10989"
  "0.009,100", "A1"        => "A1 would shrink to nothing in its group"
  "0.0001,1.0001", "A1"    => "A1 would shrink to nothing in its group"
  "100,0.0091", "A1:A1"    => "5,2749 10989x1; 5,8249 10989x1"
  "100,0.009", "A1:A1"     => "A1 would shrink to nothing in its group"
}

// The parts of a group fill it, so no stretch of a damaged wall goes unshaded.
fn expect_filled(node: Node, flow: Flow) {
  :group(kind, area, nodes) = node else return
  for inner in nodes { expect_filled(inner, flow) }
  (widths, heights) =
    (nodes.map(each => each.area().width()), nodes.map(each => each.area().height()))
  match (kind, flow) {
    (:inscription, :lines) => {
      expect widths.max() == area.width() and heights.all(each => each == 11_000)
    }
    (:inscription, :columns) => {
      expect heights.max() == area.height() and widths.all(each => each == 11_000)
    }
    (:cartouche, :lines) => expect widths.sum() == area.width() and area.height() == 11_000
    (:cartouche, :columns) => expect heights.sum() == area.height() and area.width() == 11_000
    (:stack, _) | (:line, :columns) => {
      expect heights.sum() == area.height() and widths.all(each => each == area.width())
    }
    (:row, _) | (:line, :lines) => {
      expect widths.sum() == area.width() and heights.all(each => each == area.height())
    }
  }
}

fn expect_fitted(placed: samples.PlacedSign, shape: proportions.Proportion) {
  (area, box) = (placed.area, placed.box)
  expect (area.right - box.right) - (box.left - area.left) is 0 | 1
  expect (area.bottom - box.bottom) - (box.top - area.top) is 0 | 1

  // Each side is the longest that it can be, if the sign and its margins shrink together.
  (width, height) = (shape.width.units, shape.height.units)
  for (drawn, full) in [(box.width(), width), (box.height(), height)] {
    across = full * area.width() / (width + 1_000)
    down = full * area.height() / (height + 1_000)
    expect drawn == min(full, min(across, down)) and drawn > 0
  }
}

test "with any proportions, signs fill the wall and fit their shares, in both directions or neither" (
  wall: Wall,
  drawn: DrawnProportions,
  flow: Flow,
) {
  supplied = samples.supplied_as(drawn)
  inscription = Reading.of(samples.code_of(wall))
  forward = Layout.of(inscription, supplied, :left_to_right, flow) catch e {
    expect e is TooSmall(_)
    expect Layout.of(inscription, supplied, :right_to_left, flow) fails TooSmall { .. }
    return
  }

  expect_filled(forward.root, flow)
  for placed in samples.signs_in(forward.root) {
    expect_fitted(placed, supplied.of_sign(placed.sign.number))
  }

  backward = Layout.of(inscription, supplied, :right_to_left, flow).root
  expect backward.mirrored(backward.area().width()) == forward.root
}

// The share of every leaf, or none if something would shrink to nothing.
fn shares(code: Str, supplied: Proportions, flow: Flow) -> List<Rect>? {
  laid_out = try lay_out_if_it_fits(code, :left_to_right, flow, supplied)
  laid_out.root.leaves().map(placed => placed.area)
}

test "a gap gets the share of a square sign, and is refused just when that would be" (
  wall: Wall,
  drawn: DrawnProportions,
  flow: Flow,
) {
  code = samples.code_of(wall)
  with_stand_ins = proportions.parse("{samples.csv_of(drawn)}\nZ1,1,1\nZ2,0.45,0.45")
  expect shares(code, samples.supplied_as(drawn), flow)
    == shares(code.replace("//", "Z1").replace("/", "Z2"), with_stand_ins, flow)
}

test "a gap is refused as soon as its sign would vanish, though it would still have a share" {
  gap = each("//", "/")
  expect shares("{gap}:".repeat(5_499) + gap, samples.supplied(), :lines) is not none
  expect outcome_with("1,1", "{gap}:".repeat(5_500) + gap)
    == "a gap would shrink to nothing in its group"
}

// Where a node starts and ends across its line, and how long it is.
fn measures(node: Node, flow: Flow) -> (Int, Int, Int) {
  area = node.area()
  match flow {
    :lines => (area.top, area.bottom, area.width())
    :columns => (area.left, area.right, area.height())
  }
}

fn parts_of(node: Node) -> List<Node> {
  :group(_, _, nodes) = node else panic("it's a leaf")
  nodes
}

test "a ring's ends take 0.25 each, and its blocks are centered at 0.8 of their size outside" (
  inside: samples.Inside,
  drawn: DrawnProportions,
  flow: Flow,
) {
  code = samples.code_of([inside.map(shape => samples.Block.shape(shape))])
  supplied = samples.supplied_as(drawn)
  laid_out = lay_out_if_it_fits("<{code}>-{code}", :left_to_right, flow, supplied) else return
  blocks = parts_of(parts_of(laid_out.root)[0])
  ring = parts_of(blocks[0]).map(node => measures(node, flow))
  expect ring.size == inside.size + 2
  expect ring[0] == (0, 11_000, 2_500) and ring[ring.size - 1] == (0, 11_000, 2_500)
  for at in 1..=inside.size {
    (near, far, length) = ring[at]
    expect near == 1_100 and far == 9_900
    expect 0 <= 10 * length - 8 * measures(blocks[at], flow).2 < 10
  }
}

test "brackets move no box, and the old reader isn't put off by them" (
  wall: Wall,
  insertions: Insertions,
) {
  typed = samples.annotated(wall, insertions)
  leaves = lay_out(typed.code).root.leaves()
  bare = lay_out(samples.bare_code_of(wall)).root.leaves()
  expect leaves.map(each => (each.area, each.box)) == bare.map(each => (each.area, each.box))
  expect leaves.map(each => samples.condition_of(each.leaf)) == typed.conditions
}

// Retypes a correct code with just a `!` between its lines and none at the end. Every bracket
// stays.
fn with_normal_line_ends(code: Str) -> Text {
  lines = code.split('!').map(line => match line.cut_last('-') {
    (before, some(after)) if not has_leaf(after) => "{before} {after}"
    else => "{line}"
  })

  last = lines[lines.size - 1]
  if has_leaf(last) { lines.join("!") } else { "{lines[..lines.size - 1].join("!")} {last}" }
}

fn has_leaf(code: Str) -> Bool { code.bytes.any(c => c.is_letter() or c is '/' | '<' | '>') }

test "the way that lines end changes no layout, whatever is typed inside a -!" (
  wall: Wall,
  insertions: Insertions,
  ends: LineEnds,
  direction: Direction,
  flow: Flow,
) {
  typed = samples.annotated(wall, insertions, ends)
  root = lay_out(typed.code, direction, flow).root
  expect root.leaves().map(each => samples.condition_of(each.leaf)) == typed.conditions

  normal = with_normal_line_ends(typed.code)
  expect normal.split_in(ascii_set("[]# ")).join("") == samples.bare_code_of(wall)
  expect root == lay_out(normal, direction, flow).root
}

const notation = ascii_set("!-:*()[]#/<>")

// A slip while typing: one character of a good code is replaced, or left out.
table Slip        | typed: Str {
  nothing         | ""
  colon           | ":"
  star            | "*"
  dash            | "-"
  opening         | "("
  closing         | ")"
  opening_bracket | "["
  closing_bracket | "]"
  hash            | "#"
  slash           | "/"
  ring_start      | "<"
  ring_end        | ">"
  letter          | "A"
  accent          | "é"
}

test "a mistyped code is laid out with the signs it has, or refused with a reason" (
  wall: Wall,
  position: u16,
  slip: Slip,
) {
  good = samples.code_of(wall)
  at = Int(position) % good.size
  code = "{good[..at]}{slip.typed}{good[at + 1..]}"
  laid_out = lay_out(code) catch e {
    expect e is mistakes.Mistake(_) | proportions.Unlisted(_)
    return
  }

  expect samples.signs_in(laid_out.root).size
    == code.split_in(notation).count(word => not word.is_empty())
}
