// An inscription as nested boxes, and what it means for those to be right.
import ./damage { Sign }
import ./geometry { Axis, Rect }
import ./grouping { Kind, Part }

// `area` is the sign's share of the wall, and `box` is the sign itself, inside that.
pub data Placed { sign: Sign, area: Rect, box: Rect }
pub type Node = sign(Placed) | group(Kind, Rect, List<Node>)

pub fn Node.area(self) -> Rect {
  match self {
    :sign(placed) => placed.area
    :group(_, area, _) => area
  }
}

pub table axis_of(kind: Kind) -> Axis {
  :inscription or :stack => :down
  :line or :row          => :across
}

// The boxes have just these groups, with just these signs in the same order and condition.
pub spec fn has_grouping(node: Node, part: Part) -> Bool {
  match node {
    :sign(placed) => part is :sign(sign) and placed.sign == sign
    :group(kind, _, nodes) => part is :group(part_kind, parts)
      and kind == part_kind
      and nodes.size == parts.size
      and every i in 0..nodes.size { has_grouping(nodes[i], parts[i]) }
  }
}

// Every group holds its parts, and each part ends before any later one begins.
pub spec fn is_arranged(node: Node) -> Bool {
  match node {
    :sign(placed) => geometry.contains(placed.area, placed.box)
    :group(kind, area, nodes) => every j in 0..nodes.size {
      is_arranged(nodes[j]) and geometry.contains(area, nodes[j].area()) and every i in 0..j {
        geometry.is_before(nodes[i].area(), nodes[j].area(), axis_of(kind))
      }
    }
  }
}

// The signs in reading order.
pub spec fn placed_in(node: Node) -> [Placed] {
  match node {
    :sign(placed) => [placed]
    :group(_, _, nodes) => nodes.flat_map(inner => placed_in(inner))
  }
}

pub fn Node.signs(self) -> List<Placed> {
  claim result == placed_in(self)

  match self {
    :sign(placed) => [placed]
    :group(_, _, nodes) => nodes.flat_map(node => node.signs())
  }
}
