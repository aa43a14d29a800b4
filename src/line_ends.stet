// Reads the line ends of the Manuel de Codage, so that the parser sees just a `!` between lines.
//
// The brackets are gone by now, so one can stand inside a `-!`.
import ./damage { Item, pieces_of, signs_among }
import ./grammar

// Turns each `-!` into a `!`, at the offset of its `-`.
pub fn shorten(take items: List<Item>) -> List<Item> {
  claim signs_among(result) == signs_among(items)
  claim pieces_of(result) == grammar.with_short_line_ends(pieces_of(items))

  var kept = List<Item>()
  for at, item in take items {
    invariant signs_among(kept) == signs_among((old items)[..at])
    invariant pieces_of(kept) == grammar.with_short_line_ends(pieces_of(old items)[..at])

    if item.content is :mark(:next_line) and kept.last()?.content is some(:mark(:next_block)) {
      kept[kept.size - 1].content = :mark(:next_line)
    } else {
      kept.push(item)
    }
  }

  kept
}

// Removes one `!` from the end, if there is one, and returns its offset.
pub fn remove_last(edit items: List<Item>) -> Size? {
  claim signs_among(items) == signs_among(old items)
  claim pieces_of(items) == grammar.without_last_line_end(pieces_of(old items))

  if items.last()?.content is not some(:mark(:next_line)) { return none }
  items.pop()?.offset
}
