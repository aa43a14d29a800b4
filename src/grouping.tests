import ./samples { Insertions, Wall }

fn outline(part: Part) -> Text {
  match part {
    :leaf(:sign(sign)) => sign.number
    :leaf(:gap(gap)) => gap.name
    :leaf(:ring(which, _)) => which.name
    :group(kind, parts) => "{kind.name}({parts.map(inner => outline(inner)).join(" ")})"
  }
}

fn grouped(code: Str) -> Text { outline(read(code)) }

test grouped {
  "A1"              => "inscription(line(A1))"
  "A1-A2!A3"        => "inscription(line(A1 A2) line(A3))"
  "Q3*X1:N1"        => "inscription(line(stack(row(Q3 X1) N1)))"
  "M17*(X1:N1)"     => "inscription(line(row(M17 stack(X1 N1))))"
  "A1:(A2:A3)"      => "inscription(line(stack(A1 stack(A2 A3))))"
  "((A1))"          => "inscription(line(A1))"
  "A1:[A2-A3]*A4"   => "inscription(line(stack(A1 A2) row(A3 A4)))"
  "A1-A2-!A3"       => "inscription(line(A1 A2) line(A3))"
  "A1-!A2!A3-!"     => "inscription(line(A1) line(A2) line(A3))"
  "//-(/):A1*/"     => "inscription(line(square stack(quarter row(A1 quarter))))"
  "A1-<A2-A3:/>-A4" => "inscription(line(A1 cartouche(start A2 stack(A3 quarter) end) A4))"
  "<-(A1)->-!<//>!" => "inscription(line(cartouche(start A1 end)) line(cartouche(start square end)))"
  "(A1:A2)!"        => "inscription(line(stack(A1 A2)))"
}

test "a broken grouping is refused at its position" {
  expect read("") fails Mistake { problem: :expected_sign, offset: 0 }
  expect read("A1:") fails Mistake { problem: :expected_sign, offset: 3 }
  expect read("A1:*A2") fails Mistake { problem: :expected_sign, offset: 3 }
  expect read("()") fails Mistake { problem: :expected_sign, offset: 1 }
  expect read("A1 A2") fails Mistake { problem: :expected_mark, offset: 3 }
  expect read("A1/") fails Mistake { problem: :expected_mark, offset: 2 }
  expect read("///") fails Mistake { problem: :expected_mark, offset: 2 }
  expect read("A1[2]") fails Mistake { problem: :bad_sign_number, offset: 3 }
  expect read("A1)") fails Mistake { problem: :never_opened, offset: 2 }
  expect read("(A1:A2") fails Mistake { problem: :unclosed_group, offset: 6 }
  expect read("(A1-A2)") fails Mistake { problem: :unclosed_group, offset: 3 }
}

test "a line end that's out of place is refused where it was typed" {
  for (code, offset) in [
    ("!", 0),
    ("-!", 0),
    ("-A1", 0),
    ("-!A1", 0),
    ("A1!!", 3),
    ("A1-!-!", 4),
    ("A1!-!A2", 3),
    ("A1--!", 3),
    ("A1--!A2", 3),
    ("A1!-", 3),
    ("A1-!A2-", 7),
    ("A1:!", 3),
    ("A1* - !A2", 4),
  ] {
    expect read(code) fails Mistake(mistake)
      and mistake.problem == :expected_sign
      and mistake.offset == offset
  }

  expect read("(A1{each("!", "-!")}{each("", ")", "A2)")}") fails Mistake {
    problem: :unclosed_group,
    offset: 3,
  }

  expect read("A1-[!]A2") fails Mistake { problem: :marks_nothing, offset: 3 }
}

fn refusal(code: Str) -> Text {
  _ = read(code) catch mistake { return "{mistake.offset + 1} {mistake.problem.name}" }
  "none"
}

test refusal {
  "<>"        => "2 expected_sign"
  "<->"       => "3 expected_sign"
  "<-->"      => "3 expected_sign"
  "<--A1>"    => "3 expected_sign"
  "<A1-->"    => "5 expected_sign"
  "<A1:->"    => "5 expected_sign"
  "<A1:>"     => "5 expected_sign"
  "<A1"       => "4 unclosed_ring"
  "<A1-"      => "5 expected_sign"
  "A1>"       => "3 never_opened"
  "A1->"      => "4 expected_sign"
  "<A1>>"     => "5 never_opened"
  "<A1!B1>"   => "4 unclosed_ring"
  "<A1-!B1>"  => "4 unclosed_ring"
  "<A1!>"     => "4 unclosed_ring"
  "<A1 B1>"   => "5 unclosed_ring"
  "N1:<A1>"   => "4 not_whole_block"
  "N1*<A1>"   => "4 not_whole_block"
  "<A1>:N1"   => "5 not_whole_block"
  "<A1>*N1"   => "5 not_whole_block"
  "N1<A1>"    => "3 not_whole_block"
  "<A1>N1"    => "5 not_whole_block"
  "(<A1>)"    => "2 not_whole_block"
  "<(A1>)"    => "5 unclosed_group"
  "<<A1>>"    => "2 not_whole_block"
  "<A1-<B1>>" => "5 not_whole_block"
  "<[-]A1>"   => "2 marks_nothing"
}

test "a - just inside a cartouche's marks is ignored, with brackets or spaces around it" {
  expect read("[<{each("]-", " - ]", "]")}A1{each("[#-", "-[#", " [# - ", "[#")}>#]")
    == read("[<]A1[#>#]")
}

test "a bracket inside a -! marks the same signs as ever" {
  expect read("[#A1-#]![A2-]!A3-[!A4-!]") == read("[#A1#]![A2]!A3![A4]")
}

test "nesting stops at its limit" {
  expect read("A1*(".repeat(100) + "A1" + ")".repeat(100)).signs().size == 101
  expect read("(".repeat(101)) fails Mistake { problem: :too_deep, offset: 100 }
}

test "an inscription that's typed out reads back with the same groups and damage" (wall: Wall) {
  expect read(samples.code_of(wall)) == samples.grouping_of(wall)
}

test "brackets mark just the signs inside them and change no group, wherever they're typed" (
  wall: Wall,
  insertions: Insertions,
) {
  typed = samples.annotated(wall, insertions)
  inscription = read(typed.code)
  expect outline(inscription) == outline(samples.grouping_of(wall))
  expect samples.leaves_in(inscription).map(leaf => samples.condition_of(leaf)) == typed.conditions
}
