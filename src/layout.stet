// Works out an inscription's boxes. Sizes are measured from the signs upward, and then the wall is
// divided from the top down, so no rounding in a size can make two boxes overlap.
import ./boxes { Node, Placed }
import ./damage { Sign }
import ./geometry { Direction, Extent, Rect }
import ./grouping { Kind, Part }
import ./proportions { Proportions }
import ./reading { Reading }

// A full-size sign is this many units high, which makes a unit the last place of a proportion.
pub const sign_height = 10_000
const margin = 500
pub const line_height = sign_height + 2 * margin

pub type Layout { pub readonly root: Node, pub readonly direction: Direction }
  claim boxes.is_arranged(@root, @direction)
  claim boxes.are_apart(boxes.placed_in(@root))
  claim @root.area().left == 0 and @root.area().top == 0

pub data TooSmall { number: Text }

pub TooSmall is Shown {
  fn text(self) -> Text { "{@number} would shrink to nothing in its group" }
}

fn shape_of(sign: Sign, supplied: Proportions) -> Extent {
  proportion = supplied.of_sign(sign.number)
  Extent { width: proportion.width.units, height: proportion.height.units }
}

// The room that each part asks for. As a scribe would, this squeezes a long row to the width of a
// square before stacking it, so that it doesn't shrink the rest of its stack.
fn part_sizes(kind: Kind, parts: [Part], supplied: Proportions) -> List<Extent> {
  claim if succeeds { result.size == parts.size }

  parts.map(part => {
    size = natural_size(part, supplied)
    match kind {
      :inscription => size
      :line | :row => size.no_taller_than(line_height)
      :stack => size.no_wider_than(line_height)
    }
  })
}

fn natural_size(part: Part, supplied: Proportions) -> Extent {
  match part {
    :sign(sign) => shape_of(sign, supplied).with_margin(margin)
    :group(kind, parts) => {
      sizes = part_sizes(kind, parts, supplied)
      widths = sizes.map(size => size.width)
      heights = sizes.map(size => size.height)
      match kind {
        :inscription | :stack => Extent { width: largest(widths), height: heights.sum() }
        :row => Extent { width: widths.sum(), height: largest(heights) }
        :line => Extent { width: widths.sum(), height: line_height }
      }
    }
  }
}

fn largest(lengths: [geometry.Positive]) -> geometry.Positive {
  lengths.max() else panic("the parser makes no empty group")
}

fn place_sign(sign: Sign, area: Rect, supplied: Proportions) -> Placed {
  box = area.fit(shape_of(sign, supplied), margin)
  if box.width() == 0 or box.height() == 0 { fail TooSmall { number: sign.number } }
  Placed { sign, area, box }
}

fn place(part: Part, room: Rect, supplied: Proportions) -> Node {
  claim if succeeds {
    boxes.has_grouping(result, part) and boxes.is_arranged(result, :left_to_right)
  }

  claim if succeeds { boxes.has_shapes(result, supplied) }
  claim if succeeds { geometry.contains(room, result.area()) }
  claim if succeeds {
    result.area().left == room.left and result.area().top == room.top
  }

  match part {
    :sign(sign) => :sign(place_sign(sign, room, supplied))
    :group(kind, parts) => {
      axis = boxes.axis_of(kind)
      sizes = part_sizes(kind, parts, supplied)
      weights = sizes.map(size => if axis is :across { size.width } else { size.height })

      // A stack or a row spreads out to fill its room, but a short line ends early.
      area = if kind is :line { room.left_part(weights.sum()) } else { room }
      var nodes = List<Node>()
      for at, strip in area.cut(axis, weights) { nodes.push(place(parts[at], strip, supplied)) }
      :group(kind, area, nodes)
    }
  }
}

pub fn Layout.of(inscription: Reading, supplied: Proportions, direction: Direction) -> Layout {
  claim if succeeds { result.direction == direction }
  claim if succeeds { boxes.has_grouping(result.root, inscription.root) }
  claim if succeeds { boxes.has_shapes(result.root, supplied) }
  claim if succeeds {
    boxes.placed_in(result.root).map(placed => placed.sign) == grouping.signs_of(inscription.root)
  }

  // If any sign has no proportions, that's the reason given, and all such signs are named.
  spec missing = proportions.missing_from(supplied, grouping.signs_of(inscription.root))
  claim (missing.size > 0) == fails proportions.Unlisted(_)
  claim if fails proportions.Unlisted(unlisted) { unlisted.numbers == missing }

  supplied.check_covers(inscription.root.signs())
  size = natural_size(inscription.root, supplied)
  wall = Rect { left: 0, top: 0, right: size.width, bottom: size.height }
  forward = place(inscription.root, wall, supplied)
  root = match direction {
    :left_to_right => forward
    :right_to_left => {
      backward = forward.mirrored(forward.area().right)
      proof boxes.mirror_keeps_layout(forward, backward, forward.area().right, inscription.root)
      proof boxes.mirror_keeps_shapes(forward, backward, forward.area().right, supplied)
      backward
    }
  }

  proof boxes.arranged_signs_are_apart(root, direction)
  proof boxes.grouping_keeps_signs(root, inscription.root)
  Layout { root, direction }
}

pub proof fn directions_mirror(inscription: Reading, supplied: Proportions) {
  claim if Layout.of(inscription, supplied, :left_to_right) returns forward {
    if Layout.of(inscription, supplied, :right_to_left) returns backward {
      boxes.are_mirrored(forward.root, backward.root, forward.root.area().right)
    }
  }
}

// One direction is refused just when the other is, and for the same reason.
pub proof fn directions_are_refused_alike(
  inscription: Reading,
  supplied: Proportions,
  one: Direction,
  other: Direction,
) {
  claim if Layout.of(inscription, supplied, one) fails reason {
    Layout.of(inscription, supplied, other) fails other_reason and other_reason == reason
  }
}
