import ./tokens

fn conditions(code: Str) -> List<Condition> {
  attach(tokens.split(code)).filter_map(item => {
    if item.content is :leaf(:sign(sign)) { sign.condition } else { none }
  })
}

test "a bracket marks just the signs inside it" {
  expect conditions("A1-[A2]-[#A3#]-A4") == [:intact, :restored, :damaged, :intact]
}

test "a bracket can cut across groups, blocks and lines" {
  expect conditions("A1:(A2*[A3)-A4!A5]:A6")
    == [:intact, :intact, :restored, :restored, :restored, :intact]
}

test "a sign inside both kinds of bracket is restored" {
  expect conditions("[#A1-[A2]-A3#]") == [:damaged, :restored, :damaged]
  expect conditions("[A1-[#A2#]-A3]") == [:restored, :restored, :restored]
  expect conditions("[#A1-[A2#]-A3]") == [:damaged, :restored, :restored]
}

test "brackets that don't pair up are refused, and not guessed at" {
  expect conditions("A1-[A2") fails Mistake { problem: :never_closed, offset: 3 }
  expect conditions("A1-[#A2") fails Mistake { problem: :never_closed, offset: 3 }
  expect conditions("A1]-A2") fails Mistake { problem: :never_opened, offset: 2 }
  expect conditions("[A1#]") fails Mistake { problem: :never_opened, offset: 3 }
  expect conditions("[[A1]]") fails Mistake { problem: :opened_twice, offset: 1 }
}

test "a bracket that would vanish from the layout is refused" {
  expect conditions("A1[-]A2") fails Mistake { problem: :marks_nothing, offset: 2 }
  expect conditions("[A1[##]]") fails Mistake { problem: :marks_nothing, offset: 3 }
}

test "a bracket can be on either side of a mark or a parenthesis" {
  expect conditions("A1[:A2]:A3") == [:intact, :restored, :intact]
  expect conditions("[(A1:]A2[#)*(A3#]:A4)") == [:restored, :intact, :damaged, :intact]
}

test "[#] is always read as [# and then ]" {
  expect conditions("[A1[#]-A2#]") == [:restored, :damaged]
  expect conditions("[#A1[#]-A2]") fails Mistake { problem: :opened_twice, offset: 4 }
  expect conditions("[#A1[ #]-A2]") == [:damaged, :restored]
}

test "a bracket may hold only a gap, which stays a gap" {
  items = attach(tokens.split(each("[//]", "[#//#]", "[[#//#]]")))
  expect items.map(item => item.content) == [:leaf(:gap(:square))]
  expect conditions("/[-]A1") fails Mistake { problem: :marks_nothing, offset: 1 }
}

test "each end of a ring is marked by the brackets around it alone" {
  expect attach(tokens.split("[<]A1[#>#]-[#[<#]]>")).map(item => item.content) == [
    :leaf(:ring(:start, :restored)),
    :leaf(:sign(Sign { number: "A1", condition: :intact })),
    :leaf(:ring(:end, :damaged)),
    :mark(:next_block),
    :leaf(:ring(:start, :restored)),
    :leaf(:ring(:end, :intact)),
  ]
}
