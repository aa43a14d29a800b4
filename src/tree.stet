// An inscription as a tree of groups, whose leaves are its signs, gaps and ring ends. It's what a
// code is read as, and what the later stages work from.
import ./tokens { End, Gap, Mark }

pub type Condition = intact | damaged | restored
pub data Sign { number: Text, condition: Condition }

// Whatever has a share of the wall, and no parts.
pub type Leaf = sign(Sign) | gap(Gap) | ring(End, Condition)

// The kinds of group, from the one whose mark binds most loosely to the one that binds most
// tightly. A line's parts are its blocks. So are a cartouche's, between the two ends of its ring.
pub table Kind | joined_by: Mark {
  inscription  | :next_line
  line         | :next_block
  cartouche    | :next_block
  stack        | :above
  row          | :beside
}

pub type Part = leaf(Leaf) | group(Kind, List<Part>)

// The leaves in reading order.
pub spec fn leaves_of(part: Part) -> [Leaf] {
  match part {
    :leaf(leaf) => [leaf]
    :group(_, parts) => parts.flat_map(inner => leaves_of(inner))
  }
}

pub spec fn signs_of(part: Part) -> [Sign] {
  match part {
    :leaf(leaf) => signs_among([leaf])
    :group(_, parts) => parts.flat_map(inner => signs_of(inner))
  }
}

spec fn signs_among(leaves: [Leaf]) -> [Sign] {
  leaves.flat_map(leaf => if leaf is :sign(sign) { [sign] } else { [] })
}

// So what's claimed of the leaves and their order holds of the signs too.
pub proof fn signs_are_among_leaves(part: Part) {
  claim signs_of(part) == signs_among(leaves_of(part))

  if part is :group(_, parts) { signs_are_among_parts_leaves(parts) }
}

proof fn signs_are_among_parts_leaves(parts: [Part]) {
  claim parts.flat_map(part => signs_of(part))
    == signs_among(parts.flat_map(part => leaves_of(part)))

  if parts.size > 0 {
    signs_are_among_leaves(parts[0])
    signs_are_among_parts_leaves(parts[1..])
  }
}

pub fn Part.signs(self) -> List<Sign> {
  claim result == signs_of(self)

  match self {
    :leaf(:sign(sign)) => [sign]
    :leaf(_) => []
    :group(_, parts) => parts.flat_map(part => part.signs())
  }
}

// How many parts pass a test, at any depth and counting this one.
pub fn Part.count(self, test: fn(Part) -> Bool) -> Int {
  inside = if self is :group(_, parts) { parts.sum(part => part.count(test)) } else { 0 }
  if test(self) { inside + 1 } else { inside }
}
