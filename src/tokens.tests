fn symbols(code: Str) -> List<Symbol> { split(code).map(token => token.symbol) }

test is_sign_number {
  "A1"   => true
  "Aa15" => true
  "N35a" => true
  "N35A" => true
  ""     => false
  "A"    => false
  "12"   => false
  "a1"   => false
  "A1B1" => false
  "A1 "  => false
}

test "each mark is read, and white space is skipped" {
  expect symbols(" !-\t:*\r\n() Aa1") == [
    :mark(:next_line),
    :mark(:next_block),
    :mark(:above),
    :mark(:beside),
    :mark(:open_group),
    :mark(:close_group),
    :sign("Aa1"),
  ]
}

test "the two kinds of bracket are told apart when they touch" {
  expect symbols("[[#A1#]]")
    == [:open(:restoration), :open(:damage), :sign("A1"), :close(:damage), :close(:restoration)]
}

test "a token knows where it was typed" {
  expect split("A1 - [#B22").map(token => token.offset) == [0, 3, 5, 7]
}

test "what isn't part of the notation is refused at its position" {
  expect split("A1-é") fails Mistake { problem: :unknown_character, offset: 3 }
  expect split("A1#") fails Mistake { problem: :unknown_character, offset: 2 }
  expect split("A1-nfr") fails Mistake { problem: :bad_sign_number, offset: 3 }
  expect split("A[1]") fails Mistake { problem: :bad_sign_number, offset: 0 }
}

test "two slashes make one gap, unless something is between them" {
  expect symbols("///") == [:gap(:square), :gap(:quarter)]
  expect symbols("/ /[/A1")
    == [:gap(:quarter), :gap(:quarter), :open(:restoration), :gap(:quarter), :sign("A1")]
}
