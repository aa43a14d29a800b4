// Moves the damage brackets onto the signs that they enclose.
//
// Brackets follow the reading order and can cut across groups, so they have no place in a tree.
// They're removed here, before anything is grouped, and so they can't affect a grouping.
import ./mistakes { Mistake }
import ./tokens { Bracket, Mark, Token }

pub type Condition = intact | damaged | restored
pub data Sign { number: Text, condition: Condition }

// A token that isn't a bracket.
pub type Content = sign(Sign) | mark(Mark)
pub data Item { content: Content, offset: Size }

// How many more brackets of this kind these tokens open than they close.
pub spec fn depth(typed: [Token], bracket: Bracket) -> Int {
  typed.count(token => token.symbol == :open(bracket))
    - typed.count(token => token.symbol == :close(bracket))
}

// The signs that were typed, in order, each in the condition that the brackets around it give.
pub spec fn recorded_signs(typed: [Token]) -> [Sign] {
  last = typed.last() else return []
  earlier = typed[..typed.size - 1]
  :sign(number) = last.symbol else return recorded_signs(earlier)
  condition: Condition = if depth(earlier, :restoration) > 0 {
    :restored
  } else if depth(earlier, :damage) > 0 {
    :damaged
  } else {
    :intact
  }

  recorded_signs(earlier) + [Sign { number, condition }]
}

pub spec fn signs_among(items: [Item]) -> [Sign] {
  items.flat_map(item => if item.content is :sign(sign) { [sign] } else { [] })
}

// A bracket that's waiting to be closed.
data Opening { offset: Size, has_sign: Bool = false }

// Where the two kinds overlap, the sign is lost, so it mustn't pass for one that's only damaged.
table condition_inside(is_restoration_open: Bool, is_damage_open: Bool) -> Condition {
  true  | _     => :restored
  false | true  => :damaged
  false | false => :intact
}

fn open(edit opening: Opening?, offset: Size) {
  if opening is not none { fail Mistake { problem: :opened_twice, offset } }
  opening = Opening { offset }
}

fn close(edit opening: Opening?, offset: Size) {
  opened = opening.take() else fail Mistake { problem: :never_opened, offset }
  if not opened.has_sign {
    fail Mistake { problem: :marks_nothing, offset: opened.offset }
  }
}

pub fn attach(typed: [Token]) -> List<Item> {
  claim if succeeds { signs_among(result) == recorded_signs(typed) }

  var items = List<Item>(), damage: Opening? = none, restoration: Opening? = none
  for at, token in typed {
    // The signs so far are right, and each variable is set just while its bracket is open.
    invariant signs_among(items) == recorded_signs(typed[..at])
    invariant depth(typed[..at], :damage) == if damage is none { 0 } else { 1 }
    invariant depth(typed[..at], :restoration) == if restoration is none { 0 } else { 1 }

    offset = token.offset
    match token.symbol {
      :open(:damage) => open(edit damage, offset)
      :close(:damage) => close(edit damage, offset)
      :open(:restoration) => open(edit restoration, offset)
      :close(:restoration) => close(edit restoration, offset)
      :mark(mark) => items.push(Item { content: :mark(mark), offset })
      :sign(number) => {
        condition = condition_inside(restoration is not none, damage is not none)
        items.push(Item { content: :sign(Sign { number, condition }), offset })
        if edit damage is some(opening) { opening.has_sign = true }
        if edit restoration is some(opening) { opening.has_sign = true }
      }
    }
  }

  if (damage else restoration) is some(opening) {
    fail Mistake { problem: :never_closed, offset: opening.offset }
  }

  items
}
