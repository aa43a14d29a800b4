import ./mistakes { Mistake }
import ./samples { Insertions, Wall }

fn outline(part: Part) -> Text {
  match part {
    :leaf(:sign(sign)) => sign.number
    :leaf(:gap(gap)) => gap.name
    :leaf(:ring(which, _)) => which.name
    :group(kind, parts) => "{kind.name}({parts.map(inner => outline(inner)).join(" ")})"
  }
}

fn grouped(code: Str) -> Text { outline(read(code)) }

test grouped {
  "A1"              => "inscription(line(A1))"
  "A1-A2!A3"        => "inscription(line(A1 A2) line(A3))"
  "Q3*X1:N1"        => "inscription(line(stack(row(Q3 X1) N1)))"
  "M17*(X1:N1)"     => "inscription(line(row(M17 stack(X1 N1))))"
  "A1:(A2:A3)"      => "inscription(line(stack(A1 stack(A2 A3))))"
  "((A1))"          => "inscription(line(A1))"
  "A1:[A2-A3]*A4"   => "inscription(line(stack(A1 A2) row(A3 A4)))"
  "A1-A2-!A3"       => "inscription(line(A1 A2) line(A3))"
  "A1-!A2!A3-!"     => "inscription(line(A1) line(A2) line(A3))"
  "//-(/):A1*/"     => "inscription(line(square stack(quarter row(A1 quarter))))"
  "A1-<A2-A3:/>-A4" => "inscription(line(A1 cartouche(start A2 stack(A3 quarter) end) A4))"
  "<-(A1)->-!<//>!" => "inscription(line(cartouche(start A1 end)) line(cartouche(start square end)))"
  "(A1:A2)!"        => "inscription(line(stack(A1 A2)))"
}

test "a broken grouping is refused at its position" {
  expect read("") fails Mistake { problem: :expected_sign, offset: 0 }
  expect read("A1:") fails Mistake { problem: :expected_sign, offset: 3 }
  expect read("A1:*A2") fails Mistake { problem: :expected_sign, offset: 3 }
  expect read("()") fails Mistake { problem: :expected_sign, offset: 1 }
  expect read("A1 A2") fails Mistake { problem: :expected_mark, offset: 3 }
  expect read("A1/") fails Mistake { problem: :expected_mark, offset: 2 }
  expect read("///") fails Mistake { problem: :expected_mark, offset: 2 }
  expect read("A1[2]") fails Mistake { problem: :bad_sign_number, offset: 3 }
  expect read("A1)") fails Mistake { problem: :never_opened, offset: 2 }
  expect read("(A1:A2") fails Mistake { problem: :unclosed_group, offset: 6 }
  expect read("(A1-A2)") fails Mistake { problem: :unclosed_group, offset: 3 }
}

test "a line end that's out of place is refused where it was typed" {
  for (code, offset) in [
    ("!", 0),
    ("-!", 0),
    ("-A1", 0),
    ("-!A1", 0),
    ("A1!!", 3),
    ("A1-!-!", 4),
    ("A1!-!A2", 3),
    ("A1--!", 3),
    ("A1--!A2", 3),
    ("A1!-", 3),
    ("A1-!A2-", 7),
    ("A1:!", 3),
    ("A1* - !A2", 4),
  ] {
    expect read(code) fails Mistake(mistake)
      and mistake.problem == :expected_sign
      and mistake.offset == offset
  }

  expect read("(A1{each("!", "-!")}{each("", ")", "A2)")}") fails Mistake {
    problem: :unclosed_group,
    offset: 3,
  }

  expect read("A1-[!]A2") fails Mistake { problem: :marks_nothing, offset: 3 }
}

fn refusal(code: Str) -> Text {
  _ = read(code) catch mistake { return "{mistake.offset + 1} {mistake.problem.name}" }
  "none"
}

test refusal {
  "<>"        => "2 expected_sign"
  "<->"       => "3 expected_sign"
  "<-->"      => "3 expected_sign"
  "<--A1>"    => "3 expected_sign"
  "<A1-->"    => "5 expected_sign"
  "<A1:->"    => "5 expected_sign"
  "<A1:>"     => "5 expected_sign"
  "<A1"       => "4 unclosed_ring"
  "<A1-"      => "5 expected_sign"
  "A1>"       => "3 never_opened"
  "A1->"      => "4 expected_sign"
  "<A1>>"     => "5 never_opened"
  "<A1!B1>"   => "4 unclosed_ring"
  "<A1-!B1>"  => "4 unclosed_ring"
  "<A1!>"     => "4 unclosed_ring"
  "<A1 B1>"   => "5 unclosed_ring"
  "N1:<A1>"   => "4 not_whole_block"
  "N1*<A1>"   => "4 not_whole_block"
  "<A1>:N1"   => "5 not_whole_block"
  "<A1>*N1"   => "5 not_whole_block"
  "N1<A1>"    => "3 not_whole_block"
  "<A1>N1"    => "5 not_whole_block"
  "(<A1>)"    => "2 not_whole_block"
  "<(A1>)"    => "5 unclosed_group"
  "<<A1>>"    => "2 not_whole_block"
  "<A1-<B1>>" => "5 not_whole_block"
  "<[-]A1>"   => "2 marks_nothing"
}

test "a - just inside a cartouche's marks is ignored, with brackets or spaces around it" {
  expect read("[<{each("]-", " - ]", "]")}A1{each("[#-", "-[#", " [# - ", "[#")}>#]")
    == read("[<]A1[#>#]")
}

test "a bracket inside a -! marks the same signs as ever" {
  expect read("[#A1-#]![A2-]!A3-[!A4-!]") == read("[#A1#]![A2]!A3![A4]")
}

test "nesting stops at its limit" {
  expect read("A1*(".repeat(100) + "A1" + ")".repeat(100)).signs().size == 101
  expect read("(".repeat(101)) fails Mistake { problem: :too_deep, offset: 100 }
}

test "an inscription that's typed out reads back with the same groups and damage" (wall: Wall) {
  expect read(samples.code_of(wall)) == samples.grouping_of(wall)
}

test "brackets mark just the signs inside them and change no group, wherever they're typed" (
  wall: Wall,
  insertions: Insertions,
) {
  typed = samples.annotated(wall, insertions)
  inscription = read(typed.code)
  expect outline(inscription) == outline(samples.grouping_of(wall))
  expect samples.leaves_in(inscription).map(leaf => samples.condition_of(leaf)) == typed.conditions
}

// A model of which word may come next, written from the notation's rules and not from the parser.
// The word "" stands for the end of the code.
fn may_come_next(words: [Text], next: Str) -> Bool {
  last = words.last() else ""
  is_in_ring = words.count(word => word == "<") > words.count(word => word == ">")
  is_in_group = words.count(word => word == "(") > words.count(word => word == ")")
  is_after_part = last is "A1" | "/" | ")"
  is_after_block = not is_in_group and (is_after_part or last == ">")
  is_after_last_dash = last == "-" and words[words.size - 2] != "<"
  match next {
    "A1" | "/" | "(" => not is_after_part and last != ">"
    ":" | "*" => is_after_part
    ")" => is_after_part and is_in_group
    "-" => is_after_block or last == "<"
    "<" => not is_in_ring and last is "" | "-" | "!"
    ">" => is_in_ring and (is_after_block or is_after_last_dash)
    "!" => not is_in_ring and (is_after_block or last == "-")
    else => not is_in_ring and (is_after_block or last == "!")
  }
}

fn mistake_offset(code: Str) -> Int? {
  _ = read(code) catch mistake { return mistake.offset }
  none
}

// Tries every word after these, which all fit, and goes on from each that fits too.
fn expect_first_misfits(edit words: List<Text>, words_left: Int) {
  typed = words.map(word => "{word} ").join("")
  expect mistake_offset(typed) == if may_come_next(words, "") { none } else { some(typed.size) }
  if words_left == 0 { return }

  for next in ["A1", "/", "(", ")", ":", "*", "-", "!", "<", ">"] {
    if may_come_next(words, next) {
      words.push(next)
      expect_first_misfits(edit words, words_left - 1)
      _ = words.pop()
    } else {
      // A `-!` is one mark, which begins at its `-`.
      offset = if next == "!" and typed.ends_with("- ") { typed.size - 2 } else { typed.size }
      for rest in ["", " A1 >", " >"] { expect mistake_offset("{typed}{next}{rest}") == offset }
    }
  }
}

test "every short code is read, or refused at the first character that doesn't fit" {
  var words = List<Text>()
  expect_first_misfits(edit words, 8)
}
