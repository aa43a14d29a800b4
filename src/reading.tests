import ./samples { Wall }

test "the real Python reader agrees on any well-formed inscription" (wall: Wall) {
  expect Reading.of(samples.code_of(wall)).root == samples.grouping_of(wall)
}

fn complaint_when_old_reader_gives(take numbers: List<Text>) -> Text {
  OldReader.flat_signs.answer_next(numbers)
  _ = Reading.of("A1:[B1]-C1") catch e { return "{e}" }
  "none"
}

test complaint_when_old_reader_gives {
  ["A1", "B1", "C1"]       => "none"
  ["A1", "C1", "B1"]       => "sign 2 is B1, but the old reader has C1"
  ["A1", "B1"]             => "sign 3 is C1, but the old reader has nothing"
  ["A1", "B1", "C1", "D1"] => "sign 4 is missing, but the old reader has D1"
  []                       => "sign 1 is A1, but the old reader has nothing"
}
