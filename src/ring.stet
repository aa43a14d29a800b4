// Works out the strokes of a cartouche's ring. Each end is drawn inside its own share, and the
// sides run through the strips beside the blocks, so the ring keeps clear of every sign.
import ./boxes { Node, Placed }
import ./geometry { Direction, Flow, Offset, Rect }
import ./layout { ring_strip, thickness }
import ./look

pub const line_width = 160

// These are measured from the edge of the cartouche.
const near_side = ring_strip / 2
const far_side = thickness - near_side
const middle = thickness / 2
const tip = 600

// `path` is in SVG's notation. `length` is how much of the line or column it runs along.
pub data Stroke { name: Text, path: Text, length: Offset, is_solid: Bool }

// The whole thickness of a cartouche, for the length of one of its parts.
data Stretch { area: Rect, direction: Direction, flow: Flow }

// `along` is measured in reading order, so that the two directions' dashes mirror each other.
fn Stretch.point(self, along: Int, across: Int) -> Text {
  (forward, down) = if @flow is :lines { (along, across) } else { (across, along) }
  x = if @direction is :left_to_right { @area.left + forward } else { @area.right - forward }
  "{x} {@area.top + down}"
}

// A rounded end, from one side of the ring to the other by way of its tip.
fn Stretch.bend(self, sides_at: Int, tip_at: Int) -> Text {
  to_tip = "Q{@point(tip_at, near_side)} {@point(tip_at, middle)}"
  from_tip = "Q{@point(tip_at, far_side)} {@point(sides_at, far_side)}"
  "M{@point(sides_at, near_side)}{to_tip}{from_tip}"
}

fn Stretch.bar(self, along: Int) -> Text { "M{@point(along, near_side)}L{@point(along, far_side)}" }

fn Stretch.side(self, across: Int, length: Int) -> Text {
  "M{@point(0, across)}L{@point(length, across)}"
}

// The strokes at one end of a cartouche, or beside one of its blocks.
pub fn strokes_at(part: Node, cartouche: Rect, direction: Direction, flow: Flow) -> List<Stroke> {
  // The ring is there all the way along, and is solid just where something survives.
  claim result.size > 0
  claim every stroke in result {
    stroke.is_solid == any placed in boxes.placed_in(part) { not look.is_lost(placed.leaf) }
  }

  own = part.area()
  (area, length) = match flow {
    :lines => (Rect { ..cartouche, left: own.left, right: own.right }, own.width())
    :columns => (Rect { ..cartouche, top: own.top, bottom: own.bottom }, own.height())
  }

  stretch = Stretch { area, direction, flow }
  paths: List<(Str, Text)> = match part {
    :leaf(Placed { leaf: :ring(:start, _), .. }) => [("ring", stretch.bend(length, tip))]
    :leaf(Placed { leaf: :ring(:end, _), .. }) => [
      ("ring", stretch.bend(0, length - tip)),
      // The bar only touches the tip, or their dashes could fill each other's spaces.
      ("tie-bar", stretch.bar(length - tip + line_width)),
    ]
    else => [("ring", stretch.side(near_side, length)), ("ring", stretch.side(far_side, length))]
  }

  is_solid = part.leaves().any(placed => look.survives(placed.leaf))
  paths.map(((name, path)) => Stroke { name, path, length, is_solid })
}
