// Moves the damage brackets onto the signs that they enclose.
//
// Brackets follow the reading order and can cut across groups, so they have no place in a tree.
// They're removed here, before anything is grouped, and so they can't affect a grouping.
import ./mistakes { Mistake }
import ./tokens { Bracket, Mark, Symbol, Token }

pub type Condition = intact | damaged | restored
pub data Sign { number: Text, condition: Condition }

// A token that isn't a bracket.
pub type Content = sign(Sign) | mark(Mark)
pub data Item { content: Content, offset: Size }

// How many more brackets of this kind these tokens open than they close.
pub spec fn depth(typed: [Token], bracket: Bracket) -> Int {
  typed.count(token => token.symbol == :open(bracket))
    - typed.count(token => token.symbol == :close(bracket))
}

// The signs that were typed, in order, each in the condition that the brackets around it give.
pub spec fn recorded_signs(typed: [Token]) -> [Sign] {
  last = typed.last() else return []
  earlier = typed[..typed.size - 1]
  :sign(number) = last.symbol else return recorded_signs(earlier)
  condition: Condition = if depth(earlier, :restoration) > 0 {
    :restored
  } else if depth(earlier, :damage) > 0 {
    :damaged
  } else {
    :intact
  }

  recorded_signs(earlier) + [Sign { number, condition }]
}

pub spec fn signs_among(items: [Item]) -> [Sign] {
  items.flat_map(item => if item.content is :sign(sign) { [sign] } else { [] })
}

// A sign or a mark, with no trace of any bracket.
pub spec type Piece = sign(Text) | mark(Mark)

pub spec fn without_brackets(typed: [Token]) -> [Piece] {
  typed.flat_map(token => match token.symbol {
    :sign(number) => [Piece.sign(number)]
    :mark(mark) => [Piece.mark(mark)]
    :open(_) | :close(_) => []
  })
}

pub spec fn pieces_of(items: [Item]) -> [Piece] {
  items.map(item => match item.content {
    :sign(sign) => Piece.sign(sign.number)
    :mark(mark) => Piece.mark(mark)
  })
}

// A bracket of this kind has opened, and no sign has been typed since.
pub spec fn awaits_sign(typed: [Token], bracket: Bracket) -> Bool {
  last = typed.last() else return false
  last.symbol == :open(bracket)
    or (last.symbol is not :sign(_) and awaits_sign(typed[..typed.size - 1], bracket))
}

// A bracket opens only if none of its kind is open, and closes only if one is, with a sign in it.
pub spec fn may_follow(earlier: [Token], symbol: Symbol) -> Bool {
  match symbol {
    :open(bracket) => depth(earlier, bracket) == 0
    :close(bracket) => depth(earlier, bracket) == 1 and not awaits_sign(earlier, bracket)
    :sign(_) | :mark(_) => true
  }
}

// This asks nothing about the marks, so brackets can cut across groups, and across each other.
pub spec fn are_brackets_paired(typed: [Token]) -> Bool {
  depth(typed, :damage) == 0
    and depth(typed, :restoration) == 0
    and every at in 0..typed.size { may_follow(typed[..at], typed[at].symbol) }
}

// A bracket that's waiting to be closed.
data Opening { offset: Size, has_sign: Bool = false }

// Where the two kinds overlap, the sign is lost, so it mustn't pass for one that's only damaged.
table condition_inside(is_restoration_open: Bool, is_damage_open: Bool) -> Condition {
  true  | _     => :restored
  false | true  => :damaged
  false | false => :intact
}

fn open(edit opening: Opening?, offset: Size) {
  if opening is not none { fail Mistake { problem: :opened_twice, offset } }
  opening = Opening { offset }
}

fn close(edit opening: Opening?, offset: Size) {
  opened = opening.take() else fail Mistake { problem: :never_opened, offset }
  if not opened.has_sign {
    fail Mistake { problem: :marks_nothing, offset: opened.offset }
  }
}

pub fn attach(typed: [Token]) -> List<Item> {
  claim if succeeds { signs_among(result) == recorded_signs(typed) }
  claim if succeeds { pieces_of(result) == without_brackets(typed) }
  claim succeeds == are_brackets_paired(typed)

  var items = List<Item>(), damage: Opening? = none, restoration: Opening? = none
  for at, token in typed {
    // The signs so far are right, and each variable is set just while its bracket is open.
    invariant signs_among(items) == recorded_signs(typed[..at])
    invariant depth(typed[..at], :damage) == if damage is none { 0 } else { 1 }
    invariant depth(typed[..at], :restoration) == if restoration is none { 0 } else { 1 }
    invariant pieces_of(items) == without_brackets(typed[..at])
    invariant every i in 0..at { may_follow(typed[..i], typed[i].symbol) }
    invariant if damage is some(opening) { opening.has_sign != awaits_sign(typed[..at], :damage) }
    invariant if restoration is some(opening) {
      opening.has_sign != awaits_sign(typed[..at], :restoration)
    }

    offset = token.offset
    match token.symbol {
      :open(:damage) => open(edit damage, offset)
      :close(:damage) => close(edit damage, offset)
      :open(:restoration) => open(edit restoration, offset)
      :close(:restoration) => close(edit restoration, offset)
      :mark(mark) => items.push(Item { content: :mark(mark), offset })
      :sign(number) => {
        condition = condition_inside(restoration is not none, damage is not none)
        items.push(Item { content: :sign(Sign { number, condition }), offset })
        if edit damage is some(opening) { opening.has_sign = true }
        if edit restoration is some(opening) { opening.has_sign = true }
      }
    }
  }

  if (damage else restoration) is some(opening) {
    fail Mistake { problem: :never_closed, offset: opening.offset }
  }

  items
}
