// Moves the damage brackets onto the signs and ring ends that they enclose.
//
// Brackets follow the reading order and can cut across groups, so they have no place in a tree.
// They're removed here, before anything is grouped, and so they can't affect a grouping.
import ./mistakes { Mistake }
import ./tokens { Bracket, End, Gap, Mark, Symbol, Token }
import ./tree { Condition, Leaf, Sign }

// A token that isn't a bracket.
pub type Content = leaf(Leaf) | mark(Mark)
pub data Item { content: Content, offset: Size }

// How many more brackets of this kind these tokens open than they close.
pub spec fn depth(typed: [Token], bracket: Bracket) -> Int {
  typed.count(token => token.symbol == :open(bracket))
    - typed.count(token => token.symbol == :close(bracket))
}

// The leaves that were typed, in order, each in the condition that the brackets around it give.
pub spec fn recorded_leaves(typed: [Token]) -> [Leaf] {
  last = typed.last() else return []
  earlier = typed[..typed.size - 1]
  condition: Condition = if depth(earlier, :restoration) > 0 {
    :restored
  } else if depth(earlier, :damage) > 0 {
    :damaged
  } else {
    :intact
  }

  recorded_leaves(earlier) + match last.symbol {
    :sign(number) => [Leaf.sign(Sign { number, condition })]
    :gap(gap) => [Leaf.gap(gap)]
    :ring(which) => [Leaf.ring(which, condition)]
    :mark(_) | :open(_) | :close(_) => []
  }
}

pub spec fn leaves_among(items: [Item]) -> [Leaf] {
  items.flat_map(item => if item.content is :leaf(leaf) { [leaf] } else { [] })
}

pub spec fn is_leaf(symbol: Symbol) -> Bool { symbol is :sign(_) | :gap(_) | :ring(_) }

// A leaf or a mark, with no trace of any bracket.
pub spec type Piece = sign(Text) | gap(Gap) | ring(End) | mark(Mark)

pub spec fn piece_of(leaf: Leaf) -> Piece {
  match leaf {
    :sign(sign) => :sign(sign.number)
    :gap(gap) => :gap(gap)
    :ring(which, _) => :ring(which)
  }
}

pub spec fn without_brackets(typed: [Token]) -> [Piece] {
  typed.flat_map(token => match token.symbol {
    :sign(number) => [Piece.sign(number)]
    :gap(gap) => [Piece.gap(gap)]
    :ring(which) => [Piece.ring(which)]
    :mark(mark) => [Piece.mark(mark)]
    :open(_) | :close(_) => []
  })
}

pub spec fn pieces_of(items: [Item]) -> [Piece] {
  items.map(item => match item.content {
    :leaf(leaf) => piece_of(leaf)
    :mark(mark) => Piece.mark(mark)
  })
}

// A bracket of this kind has opened, and no leaf has been typed since.
pub spec fn awaits_leaf(typed: [Token], bracket: Bracket) -> Bool {
  last = typed.last() else return false
  last.symbol == :open(bracket)
    or (not is_leaf(last.symbol) and awaits_leaf(typed[..typed.size - 1], bracket))
}

// A bracket opens only if none of its kind is open, and closes only if one is, with a leaf in it.
pub spec fn may_follow(earlier: [Token], symbol: Symbol) -> Bool {
  match symbol {
    :open(bracket) => depth(earlier, bracket) == 0
    :close(bracket) => depth(earlier, bracket) == 1 and not awaits_leaf(earlier, bracket)
    :sign(_) | :gap(_) | :ring(_) | :mark(_) => true
  }
}

// This asks nothing about the marks, so brackets can cut across groups, and across each other.
pub spec fn are_brackets_paired(typed: [Token]) -> Bool {
  depth(typed, :damage) == 0
    and depth(typed, :restoration) == 0
    and every at in 0..typed.size { may_follow(typed[..at], typed[at].symbol) }
}

// A bracket that's waiting to be closed.
data Opening { offset: Size, has_leaf: Bool = false }

// Where the two kinds overlap, the sign is lost, so it mustn't pass for one that's only damaged.
table condition_inside(is_restoration_open: Bool, is_damage_open: Bool) -> Condition {
  true  | _     => :restored
  false | true  => :damaged
  false | false => :intact
}

fn open(edit opening: Opening?, offset: Size) {
  if opening is not none { fail Mistake { problem: :opened_twice, offset } }
  opening = Opening { offset }
}

fn close(edit opening: Opening?, offset: Size) {
  opened = opening.take() else fail Mistake { problem: :never_opened, offset }
  if not opened.has_leaf {
    fail Mistake { problem: :marks_nothing, offset: opened.offset }
  }
}

pub fn attach(typed: [Token]) -> List<Item> {
  claim if succeeds { leaves_among(result) == recorded_leaves(typed) }
  claim if succeeds { pieces_of(result) == without_brackets(typed) }
  claim succeeds == are_brackets_paired(typed)

  var items = List<Item>(), damage: Opening? = none, restoration: Opening? = none
  for at, token in typed {
    // The leaves so far are right, and each variable is set just while its bracket is open.
    invariant leaves_among(items) == recorded_leaves(typed[..at])
    invariant depth(typed[..at], :damage) == if damage is none { 0 } else { 1 }
    invariant depth(typed[..at], :restoration) == if restoration is none { 0 } else { 1 }
    invariant pieces_of(items) == without_brackets(typed[..at])
    invariant every i in 0..at { may_follow(typed[..i], typed[i].symbol) }
    invariant if damage is some(opening) { opening.has_leaf != awaits_leaf(typed[..at], :damage) }
    invariant if restoration is some(opening) {
      opening.has_leaf != awaits_leaf(typed[..at], :restoration)
    }

    offset = token.offset
    condition = condition_inside(restoration is not none, damage is not none)
    match token.symbol {
      :open(:damage) => open(edit damage, offset)
      :close(:damage) => close(edit damage, offset)
      :open(:restoration) => open(edit restoration, offset)
      :close(:restoration) => close(edit restoration, offset)
      :mark(mark) => items.push(Item { content: :mark(mark), offset })
      :sign(number) =>
        items.push(Item { content: :leaf(:sign(Sign { number, condition })), offset })
      :gap(gap) => items.push(Item { content: :leaf(:gap(gap)), offset })
      :ring(which) => items.push(Item { content: :leaf(:ring(which, condition)), offset })
    }

    if token.symbol is :sign(_) | :gap(_) | :ring(_) {
      if edit damage is some(opening) { opening.has_leaf = true }
      if edit restoration is some(opening) { opening.has_leaf = true }
    }
  }

  if (damage else restoration) is some(opening) {
    fail Mistake { problem: :never_closed, offset: opening.offset }
  }

  items
}
