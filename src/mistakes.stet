// The ways in which a typed code can be wrong.

pub table Problem   | message: Str {
  unknown_character | "this character isn't part of the notation"
  bad_sign_number   | "expected a sign number, such as A1, Aa15 or N35a"
  opened_twice      | "a bracket of this kind is already open"
  never_opened      | "this bracket was never opened"
  never_closed      | "this bracket is never closed"
  marks_nothing     | "this bracket has no sign inside it"
  expected_sign     | "expected a sign or a group"
  expected_mark     | "expected one of the marks - : * !"
  unclosed_group    | "expected : or * or the ) that ends the group"
  unclosed_ring     | "expected - or : or * or the > that ends the cartouche"
  not_whole_block   | "a cartouche must be a whole block of its line"
  too_deep          | "parentheses are nested more than 100 deep"
}

// `offset` counts bytes from 0. Nothing but ASCII is accepted, so it counts characters too.
pub data Mistake { problem: Problem, offset: Size }

pub Mistake is Shown {
  fn text(self) -> Text { "character {@offset + 1}: {@problem.message}" }
}
