import ./reading { Reading }
import ./samples { Wall }

fn lay_out(code: Str, direction: Direction = :left_to_right) -> Layout {
  Layout.of(Reading.of(code), samples.supplied(), direction)
}

// Each sign is drawn on a line of its own.
fn drawn_signs(picture: Str) -> List<Str> {
  picture.lines().filter(line => line.starts_with("<g class="))
}

fn rect_at(rect: Rect) -> Text {
  "<rect x=\"{rect.left}\" y=\"{rect.top}\" width=\"{rect.right - rect.left}\" height=\"{rect.bottom - rect.top}\""
}

test "each sign is drawn in its box, in order, and as what it is" (
  wall: Wall,
  direction: Direction,
) {
  laid_out = lay_out(samples.code_of(wall), direction)
  picture = draw("wall", laid_out)
  signs = laid_out.root.signs()
  expect drawn_signs(picture).size == signs.size

  for index, drawn in drawn_signs(picture) {
    placed = signs[index]
    (surface, fill, label) = match placed.sign.condition {
      :intact => ("#f6eedb", "#fffdf7", "{placed.sign.number}")
      :damaged => ("url(#hatched)", "#fffdf7", "{placed.sign.number}")
      :restored => ("url(#cross-hatched)", "none", "[{placed.sign.number}]")
    }

    expect drawn.contains("{rect_at(placed.area)} fill=\"{surface}\"")
    expect drawn.contains("{rect_at(placed.box)} fill=\"{fill}\"")
    expect drawn.contains(">{index + 1} {label}</text>")
    expect drawn.contains(`stroke-dasharray="none"`) == (placed.sign.condition != :restored)
  }
}

test "each line, block and inner group has a frame" {
  picture = draw("wall", lay_out("A1-X1*X1:N35"))
  expect picture.count(`fill="none" stroke="#5c4a2e"`) == 1
  expect picture.count(`fill="none" stroke="#8a7650"`) == 2
  expect picture.count(`fill="none" stroke="#3d7ea6"`) == 2
}

test "only a thin sign's label is turned" {
  picture = draw("wall", lay_out("A1-M17-N35"))
  expect drawn_signs(picture).map(drawn => drawn.contains("rotate(-90)")) == [false, true, false]
}

test "the heading is escaped, and says which way to read" {
  picture = draw("<north> & east", lay_out("A1", :right_to_left))
  expect picture.contains(">&lt;north&gt; &amp; east (← read right to left)</text>")
}
