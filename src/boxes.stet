// An inscription as nested boxes, and what it means for those to be right.
import ./geometry { Axis, Direction, Flow, Offset, Rect }
import ./proportions { Proportion, Proportions }
import ./tree { Kind, Leaf, Part }

// `area` is the leaf's share of the wall. `box` is a sign itself, inside that. Any other leaf has
// the whole share for its box.
pub data Placed { leaf: Leaf, area: Rect, box: Rect }
pub type Node = leaf(Placed) | group(Kind, Rect, List<Node>)

pub fn Node.area(self) -> Rect {
  claim if self is :leaf(placed) { result == placed.area }
  claim if self is :group(_, area, _) { result == area }

  match self {
    :leaf(placed) => placed.area
    :group(_, area, _) => area
  }
}

pub table axis_of(kind: Kind, flow: Flow) -> Axis {
  :inscription        | :lines   => :down
  :inscription        | :columns => :across
  :line or :cartouche | :lines   => :across
  :line or :cartouche | :columns => :down
  :stack              | _        => :down
  :row                | _        => :across
}

// The boxes have just these groups, with just these leaves in the same order and condition.
pub spec fn has_grouping(node: Node, part: Part) -> Bool {
  match node {
    :leaf(placed) => part is :leaf(leaf) and placed.leaf == leaf
    :group(kind, _, nodes) => part is :group(part_kind, parts)
      and kind == part_kind
      and nodes.size == parts.size
      and every i in 0..nodes.size { has_grouping(nodes[i], parts[i]) }
  }
}

// The layout goes by `axis_of`. The claims go by this, so that a slip there can't change them too.
pub spec fn reading_axis(kind: Kind, flow: Flow) -> Axis {
  match flow {
    :lines => if kind is :line | :cartouche | :row { :across } else { :down }
    :columns => if kind is :inscription | :row { :across } else { :down }
  }
}

// Every group holds its parts, and each part ends before any later one begins.
pub spec fn is_arranged(node: Node, direction: Direction, flow: Flow) -> Bool {
  match node {
    :leaf(placed) => geometry.contains(placed.area, placed.box)
    :group(kind, area, nodes) => every j in 0..nodes.size {
      is_arranged(nodes[j], direction, flow)
        and geometry.contains(area, nodes[j].area())
        and every i in 0..j {
          geometry.is_before(nodes[i].area(), nodes[j].area(), reading_axis(kind, flow), direction)
        }
    }
  }
}

// The box can be seen, and is the supplied shape to within a unit, at its full size or smaller.
pub spec fn has_shape(box: Rect, shape: Proportion) -> Bool {
  (width, height) = (box.right - box.left, box.bottom - box.top)
  0 < width <= shape.width.units
    and 0 < height <= shape.height.units
    and width * shape.height.units < (height + 1) * shape.width.units
    and height * shape.width.units < (width + 1) * shape.height.units
}

pub spec fn has_shapes(node: Node, supplied: Proportions) -> Bool {
  match node {
    :leaf(placed) => match placed.leaf {
      :sign(sign) =>
        supplied.by_sign.get(sign.number) is some(shape) and has_shape(placed.box, shape)
      :gap(_) => placed.box == placed.area and placed.area.width() > 0 and placed.area.height() > 0
      :ring(_, _) => placed.box == placed.area
    }
    :group(_, _, nodes) => every inner in nodes { has_shapes(inner, supplied) }
  }
}

// The leaves in reading order.
pub spec fn placed_in(node: Node) -> [Placed] {
  match node {
    :leaf(placed) => [placed]
    :group(_, _, nodes) => nodes.flat_map(inner => placed_in(inner))
  }
}

pub fn Node.leaves(self) -> List<Placed> {
  claim result == placed_in(self)

  match self {
    :leaf(placed) => [placed]
    :group(_, _, nodes) => nodes.flat_map(node => node.leaves())
  }
}

// The two have the same groups and leaves in the same order, and every box is reflected.
pub spec fn are_mirrored(a: Node, b: Node, wall_width: Int) -> Bool {
  geometry.are_mirrored(a.area(), b.area(), wall_width) and match a {
    :leaf(placed) => b is :leaf(other)
      and placed.leaf == other.leaf
      and geometry.are_mirrored(placed.box, other.box, wall_width)
    :group(kind, _, nodes) => b is :group(other_kind, _, others)
      and kind == other_kind
      and nodes.size == others.size
      and every i in 0..nodes.size { are_mirrored(nodes[i], others[i], wall_width) }
  }
}

pub fn Node.mirrored(self, wall_width: Offset) -> Node {
  proved require any flow: Flow { is_arranged(self, :left_to_right, flow) }
  proved require @area().right <= wall_width
  claim are_mirrored(self, result, wall_width)

  // A panic here would stop one direction and not the other.
  claim never panics except ["deep recursion"]

  match self {
    :leaf(placed) => :leaf(Placed {
      leaf: placed.leaf,
      area: placed.area.mirrored(wall_width),
      box: placed.box.mirrored(wall_width),
    })
    :group(kind, area, nodes) => {
      :group(kind, area.mirrored(wall_width), nodes.map(node => node.mirrored(wall_width)))
    }
  }
}

// Each leaf stays inside its own share of the wall, and no two shares overlap.
pub spec fn are_apart(leaves: [Placed]) -> Bool {
  every j in 0..leaves.size {
    geometry.contains(leaves[j].area, leaves[j].box)
      and every i in 0..j { not geometry.overlap(leaves[i].area, leaves[j].area) }
  }
}

pub proof fn arranged_leaves_are_apart(node: Node, direction: Direction, flow: Flow) {
  require is_arranged(node, direction, flow)
  claim are_apart(placed_in(node))
  claim every placed in placed_in(node) { geometry.contains(node.area(), placed.area) }

  if node is :group(kind, area, nodes) {
    prove every inner in nodes {
      are_apart(placed_in(inner))
        and every placed in placed_in(inner) { geometry.contains(inner.area(), placed.area) }
    } by {
      arranged_leaves_are_apart(inner, direction, flow)
    }

    parts_stay_apart(nodes)
  }
}

// Joining the leaves of parts that don't overlap makes no leaves overlap.
proof fn parts_stay_apart(nodes: [Node]) {
  require every j in 0..nodes.size {
    every i in 0..j { not geometry.overlap(nodes[i].area(), nodes[j].area()) }
  }

  require every node in nodes {
    are_apart(placed_in(node))
      and every placed in placed_in(node) { geometry.contains(node.area(), placed.area) }
  }

  claim are_apart(nodes.flat_map(node => placed_in(node)))
  claim every placed in nodes.flat_map(node => placed_in(node)) {
    any node in nodes { geometry.contains(node.area(), placed.area) }
  }

  if nodes.size > 0 { parts_stay_apart(nodes[..nodes.size - 1]) }
}

pub proof fn grouping_keeps_leaves(node: Node, part: Part) {
  require has_grouping(node, part)
  claim placed_in(node).map(placed => placed.leaf) == tree.leaves_of(part)

  if node is :group(_, _, nodes) and part is :group(_, parts) {
    prove every i in 0..nodes.size {
      placed_in(nodes[i]).map(placed => placed.leaf) == tree.leaves_of(parts[i])
    } by {
      grouping_keeps_leaves(nodes[i], parts[i])
    }

    parts_keep_leaves(nodes, parts)
  }
}

proof fn parts_keep_leaves(nodes: [Node], parts: [Part]) {
  require nodes.size == parts.size
  require every i in 0..nodes.size {
    placed_in(nodes[i]).map(placed => placed.leaf) == tree.leaves_of(parts[i])
  }

  claim nodes.flat_map(node => placed_in(node)).map(placed => placed.leaf)
    == parts.flat_map(part => tree.leaves_of(part))

  if nodes.size > 0 {
    parts_keep_leaves(nodes[..nodes.size - 1], parts[..parts.size - 1])
  }
}

pub proof fn mirror_keeps_layout(a: Node, b: Node, wall_width: Int, part: Part, flow: Flow) {
  require are_mirrored(a, b, wall_width), has_grouping(a, part)
  require is_arranged(a, :left_to_right, flow)
  claim has_grouping(b, part) and is_arranged(b, :right_to_left, flow)

  if a is :group(_, _, nodes) and b is :group(_, _, others) and part is :group(_, parts) {
    prove every i in 0..nodes.size {
      has_grouping(others[i], parts[i]) and is_arranged(others[i], :right_to_left, flow)
    } by {
      mirror_keeps_layout(nodes[i], others[i], wall_width, parts[i], flow)
    }
  }
}

pub proof fn mirror_keeps_shapes(a: Node, b: Node, wall_width: Int, supplied: Proportions) {
  require are_mirrored(a, b, wall_width), has_shapes(a, supplied)
  claim has_shapes(b, supplied)

  if a is :group(_, _, nodes) and b is :group(_, _, others) {
    prove every i in 0..nodes.size { has_shapes(others[i], supplied) } by {
      mirror_keeps_shapes(nodes[i], others[i], wall_width, supplied)
    }
  }
}
