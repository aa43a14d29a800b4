// Writes a layout as indented text, with a line for each box.
import ./boxes { Node }
import ./geometry { Flow, Rect }
import ./layout { Layout }
import ./look { Style }

// Lengths are written in the unit that the proportions were supplied in.
type SignHeights = Decimal(4)

fn length(units: Int) -> Text { SignHeights.units(units).text().without_trailing_zeros() }

fn position(rect: Rect) -> Text {
  "at {length(rect.left)},{length(rect.top)} size {length(rect.width())}x{length(rect.height())}"
}

fn add_node(edit text: Text, node: Node, depth: Size, flow: Flow, style: Style) {
  text.add("  ".repeat(depth))
  match node {
    :leaf(placed) => text.add("{look.of(placed.leaf, style).title()} {position(placed.box)}\n")
    :group(kind, area, nodes) => {
      name = if kind is :line and flow is :columns { "column" } else { kind.name }
      text.add("{name} {position(area)}\n")
      for inner in nodes { add_node(edit text, inner, depth + 1, flow, style) }
    }
  }
}

pub fn write(laid_out: Layout, style: Style = :full) -> Text {
  var text = ""
  add_node(edit text, laid_out.root, 0, laid_out.flow, style)
  text
}
