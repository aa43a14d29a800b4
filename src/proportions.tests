test "columns are found by name, and others are ignored" {
  supplied = parse("name,height,sign,width\r\nwater, 0.2, N35, 1\r\n")
  expect supplied.of_sign("N35") == Proportion { width: 1, height: 0.2 }
  expect supplied.check_covers([Sign { number: "N35a", condition: :intact }]) fails Unlisted {
    numbers: ["N35a"],
  }
}

fn complaint(rows: Str) -> Text {
  _ = parse("sign,width,height\n{rows}") catch e { return "{e}" }
  "none"
}

test complaint {
  "A1,0.0001,100"  => "none"
  "A1,0,1"         => "width: must be more than 0 and at most 100, on line 2"
  "A1,1,-1"        => "height: must be more than 0 and at most 100, on line 2"
  "A1,100.0001,1"  => "width: must be more than 0 and at most 100, on line 2"
  "A1,0.33333,1"   => "width: must be a number with at most 4 decimal places, on line 2"
  "A1,wide,1"      => "width: must be a number with at most 4 decimal places, on line 2"
  "A1,1"           => "a row has a different number of cells than the header, on line 2"
  "man,1,1"        => "line 2: expected a sign number, such as A1, Aa15 or N35a"
  "A1,1,1\nA1,1,1" => "line 3: A1 is listed twice"
}
