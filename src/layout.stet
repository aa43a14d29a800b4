// Works out an inscription's boxes. Sizes are measured from the signs upward, and then the wall is
// divided from the top down, so no rounding in a size can make two boxes overlap.
import ./boxes { Node, Placed }
import ./geometry { Direction, Extent, Flow, Rect }
import ./proportions { Proportions }
import ./reading { Reading }
import ./tokens { Gap }
import ./tree { Kind, Leaf, Part, Sign }

// A full-size sign is this many units high, which makes a unit the last place of a proportion.
pub const sign_height = 10_000
const margin = 500

// How high a line is, and how wide a column.
pub const thickness = sign_height + 2 * margin

const ring_end_length = 2_500

// A block in a cartouche is this much of its usual size, which leaves a strip on each side of it.
const cartouche_percent = 80
pub const ring_strip = thickness * (100 - cartouche_percent) / 100 / 2

pub type Layout {
  pub readonly root: Node,
  pub readonly direction: Direction,
  pub readonly flow: Flow,
}
  claim boxes.is_arranged(@root, @direction, @flow)
  claim boxes.are_apart(boxes.placed_in(@root))
  claim @root.area().left == 0 and @root.area().top == 0

pub data TooSmall { leaf: Leaf }

pub TooSmall is Shown {
  fn text(self) -> Text {
    name = if @leaf is :sign(sign) { sign.number[..] } else { "a gap" }
    "{name} would shrink to nothing in its group"
  }
}

// A gap is laid out as a sign of this shape would be.
table stand_in(gap: Gap) -> Extent {
  :square  => Extent { width: 10_000, height: 10_000 }
  :quarter => Extent { width: 4_500, height: 4_500 }
}

table ring_end_size(flow: Flow) -> Extent {
  :lines   => Extent { width: ring_end_length, height: thickness }
  :columns => Extent { width: thickness, height: ring_end_length }
}

fn shape_of(sign: Sign, supplied: Proportions) -> Extent {
  proportion = supplied.of_sign(sign.number)
  Extent { width: proportion.width.units, height: proportion.height.units }
}

// A block shrinks if it's thicker than its line, and then gets the line's whole thickness.
fn block_size(natural: Extent, flow: Flow) -> Extent {
  match flow {
    :lines => Extent { ..natural.no_taller_than(thickness), height: thickness }
    :columns => Extent { ..natural.no_wider_than(thickness), width: thickness }
  }
}

// The room that each part asks for. As a scribe would, this squeezes a long row to the width of a
// square before stacking it, so that it doesn't shrink the rest of its stack.
fn part_sizes(kind: Kind, parts: [Part], supplied: Proportions, flow: Flow) -> List<Extent> {
  claim if succeeds { result.size == parts.size }

  parts.map(part => {
    size = natural_size(part, supplied, flow)
    match kind {
      :inscription => size
      :line => block_size(size, flow)
      :cartouche if part is :leaf(:ring(_, _)) => size
      :cartouche => block_size(size, flow).scaled(cartouche_percent)
      :stack => size.no_wider_than(thickness)
      :row => size.no_taller_than(thickness)
    }
  })
}

fn natural_size(part: Part, supplied: Proportions, flow: Flow) -> Extent {
  match part {
    :leaf(:sign(sign)) => shape_of(sign, supplied).with_margin(margin)
    :leaf(:gap(gap)) => stand_in(gap).with_margin(margin)
    :leaf(:ring(_, _)) => ring_end_size(flow)
    :group(kind, parts) => {
      sizes = part_sizes(kind, parts, supplied, flow)
      widths = sizes.map(size => size.width)
      heights = sizes.map(size => size.height)
      match boxes.axis_of(kind, flow) {
        :down => Extent { width: largest(widths), height: heights.sum() }
        :across => Extent { width: widths.sum(), height: largest(heights) }
      }
    }
  }
}

fn largest(lengths: [geometry.Positive]) -> geometry.Positive {
  lengths.max() else panic("the parser makes no empty group")
}

fn place_leaf(leaf: Leaf, area: Rect, supplied: Proportions) -> Placed {
  shape = match leaf {
    :sign(sign) => shape_of(sign, supplied)
    :gap(gap) => stand_in(gap)
    :ring(_, _) => return Placed { leaf, area, box: area }
  }

  box = area.fit(shape, margin)
  if box.width() == 0 or box.height() == 0 { fail TooSmall { leaf } }
  Placed { leaf, area, box: if leaf is :sign(_) { box } else { area } }
}

fn place(part: Part, room: Rect, supplied: Proportions, flow: Flow) -> Node {
  claim if succeeds {
    boxes.has_grouping(result, part) and boxes.is_arranged(result, :left_to_right, flow)
  }

  claim if succeeds { boxes.has_shapes(result, supplied) }
  claim if succeeds { geometry.contains(room, result.area()) }
  claim if succeeds {
    result.area().left == room.left and result.area().top == room.top
  }

  match part {
    :leaf(leaf) => :leaf(place_leaf(leaf, room, supplied))
    :group(kind, parts) => {
      axis = boxes.axis_of(kind, flow)
      sizes = part_sizes(kind, parts, supplied, flow)
      weights = sizes.map(size => if axis is :across { size.width } else { size.height })

      // A stack or a row spreads out to fill its room, but a short line or column ends early.
      area = if kind is :line { room.first_part(axis, weights.sum()) } else { room }
      var nodes = List<Node>()
      strips = area.cut(axis, weights)
      for at, strip in strips {
        invariant nodes.size == at
          and every i in 0..at { geometry.contains(strips[i], nodes[i].area()) }

        is_in_ring = kind is :cartouche and parts[at] is not :leaf(:ring(_, _))
        part_room = if is_in_ring { strip.narrowed(axis, ring_strip) } else { strip }
        nodes.push(place(parts[at], part_room, supplied, flow))
      }

      :group(kind, area, nodes)
    }
  }
}

pub fn Layout.of(
  inscription: Reading,
  supplied: Proportions,
  direction: Direction,
  flow: Flow,
) -> Layout {
  claim if succeeds { result.direction == direction and result.flow == flow }
  claim if succeeds { boxes.has_grouping(result.root, inscription.root) }
  claim if succeeds { boxes.has_shapes(result.root, supplied) }
  claim if succeeds {
    boxes.placed_in(result.root).map(placed => placed.leaf) == tree.leaves_of(inscription.root)
  }

  // If any sign has no proportions, that's the reason given, and all such signs are named.
  spec missing = proportions.missing_from(supplied, tree.signs_of(inscription.root))
  claim (missing.size > 0) == fails proportions.Unlisted(_)
  claim if fails proportions.Unlisted(unlisted) { unlisted.numbers == missing }

  supplied.check_covers(inscription.root.signs())
  size = natural_size(inscription.root, supplied, flow)
  wall = Rect { left: 0, top: 0, right: size.width, bottom: size.height }
  forward = place(inscription.root, wall, supplied, flow)
  root = match direction {
    :left_to_right => forward
    :right_to_left => {
      backward = forward.mirrored(forward.area().right)
      proof boxes.mirror_keeps_layout(
        forward,
        backward,
        forward.area().right,
        inscription.root,
        flow,
      )
      proof boxes.mirror_keeps_shapes(forward, backward, forward.area().right, supplied)
      backward
    }
  }

  proof boxes.arranged_leaves_are_apart(root, direction, flow)
  proof boxes.grouping_keeps_leaves(root, inscription.root)
  Layout { root, direction, flow }
}

pub proof fn directions_mirror(inscription: Reading, supplied: Proportions, flow: Flow) {
  claim if Layout.of(inscription, supplied, :left_to_right, flow) returns forward {
    if Layout.of(inscription, supplied, :right_to_left, flow) returns backward {
      boxes.are_mirrored(forward.root, backward.root, forward.root.area().right)
    }
  }
}

// One direction is refused just when the other is, and for the same reason.
pub proof fn directions_are_refused_alike(
  inscription: Reading,
  supplied: Proportions,
  one: Direction,
  other: Direction,
  flow: Flow,
) {
  claim if Layout.of(inscription, supplied, one, flow) fails reason {
    Layout.of(inscription, supplied, other, flow) fails other_reason and other_reason == reason
  }
}
