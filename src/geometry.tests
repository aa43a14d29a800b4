fn rect(left: Offset, top: Offset, right: Offset, bottom: Offset) -> Rect {
  Rect { left, top, right, bottom }
}

test "strips fill a rectangle, even where the weights don't divide it" {
  expect rect(10, 0, 20, 5).cut(:across, [1, 1, 1])
    == [rect(10, 0, 13, 5), rect(13, 0, 16, 5), rect(16, 0, 20, 5)]
  expect rect(0, 10, 5, 50).cut(:down, [3, 1]) == [rect(0, 10, 5, 40), rect(0, 40, 5, 50)]
}

test "a shape is centered, and shrinks only if it has to" {
  shape = Extent { width: 80, height: 20 }
  expect rect(0, 0, 200, 100).fit(shape, 10) == rect(60, 40, 140, 60)
  expect rect(0, 0, 50, 100).fit(shape, 10) == rect(5, 45, 45, 55)
  expect rect(0, 0, 200, 20).fit(shape, 10) == rect(80, 5, 120, 15)
}

test "an extent shrinks in proportion, and never to nothing" {
  extent = Extent { width: 300, height: 30 }
  expect extent.no_wider_than(400) == extent and extent.no_taller_than(30) == extent
  expect extent.no_wider_than(100) == Extent { width: 100, height: 10 }
  expect extent.no_taller_than(15) == Extent { width: 150, height: 15 }
  expect extent.no_wider_than(1) == Extent { width: 1, height: 1 }
}
