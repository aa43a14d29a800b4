import ./picture { Bounds, Element, Point, elements_of, on_wall }
import ./samples { DrawnProportions, Wall, lay_out, lay_out_drawn }
import ./tree { Kind }

// ## Reading a picture back

// Each sign is drawn on a line of its own.
fn drawn_signs(picture: Str) -> List<Str> {
  picture.lines().filter(line => line.starts_with("<g class=") and line.contains("<text"))
}

fn rect_at(rect: Rect) -> Text {
  "<rect x=\"{rect.left}\" y=\"{rect.top}\" width=\"{rect.right - rect.left}\" height=\"{rect.bottom - rect.top}\""
}

// The three elements that a sign, or an entry of the key, is drawn with.
data Figure { area: Element, box: Element, label: Element }

fn figures_in(elements: [Element], section: Str) -> List<Figure> {
  inside = elements.filter(element => element.section == section)
  var figures = List<Figure>()
  for at, label in inside {
    // A gap's entry in the key has no box, and so isn't a figure.
    if label.name == "text" and inside[at - 1].attributes.has("stroke") {
      figures.push(Figure { area: inside[at - 2], box: inside[at - 1], label })
    }
  }

  figures
}

// The surface under each leaf, which is the first thing that's drawn for it.
fn shares_in(elements: [Element]) -> List<Element> {
  var shares = List<Element>()
  for at, element in elements {
    if element.attributes.has("class") and element.name == "g" { shares.push(elements[at + 1]) }
  }

  shares
}

// Where a rectangle is on the wall.
fn area_of(rect: Element) -> Rect {
  (left, top) = (rect.number("x"), rect.number("y"))
  Rect { left, top, right: left + rect.number("width"), bottom: top + rect.number("height") }
}

// The outline shows at least two dashes, with spaces that are wider than its line.
fn is_dashed(box: Element) -> Bool {
  if box.get("stroke-dasharray") == "none" { return false }
  [dash, space] = box.numbers("stroke-dasharray") else return false
  perimeter = 2 * (box.number("width") + box.number("height"))
  dash > 0 and space >= box.number("stroke-width") > 0 and 2 * (dash + space) <= perimeter
}

// In how many directions a surface is hatched, which is 0 for an even color.
fn hatching(elements: [Element], area: Element) -> Int {
  reference = area.get("fill").strip_prefix("url(#") else return 0
  id = reference.trim_suffix(")")
  expect elements.count(each => each.name == "pattern" and each.get("id") == id) == 1
  [ground, lines] = elements.filter(each => each.section == id) else panic("{id} is incomplete")
  expect lines.get("stroke") != ground.get("fill") and lines.number("stroke-width") > 0
  lines.get("d").count("L")
}

// A monospace character is about six tenths as wide as its font is high.
fn text_width(elements: [Element], text: Element) -> Int {
  font = if text.attributes.has("font-size") { text } else { elements[0] }
  text.text.char_count() * font.number("font-size") * 6 / 10
}

fn size_of_page(elements: [Element]) -> Bounds {
  [0, 0, right, bottom] = elements[0].numbers("viewBox") else panic("the view is moved")
  Bounds { left: 0, top: 0, right, bottom }
}

// The area of each group of these kinds, with inner groups first.
fn areas_of(node: Node, kinds: [Kind]) -> List<Rect> {
  :group(kind, area, nodes) = node else return []
  var areas = nodes.flat_map(inner => areas_of(inner, kinds))
  if kinds.has(kind) { areas.push(area) }
  areas
}

// ## Signs, shading and labels

test "each sign is drawn in its box, in order, and as what it is" (
  wall: Wall,
  direction: Direction,
  flow: Flow,
) {
  laid_out = lay_out(samples.code_of(wall), direction, flow)
  picture = draw("wall", laid_out)
  signs = samples.signs_in(laid_out.root)
  expect drawn_signs(picture).size == signs.size

  for index, drawn in drawn_signs(picture) {
    placed = signs[index]
    (surface, fill, label) = match placed.sign.condition {
      :intact => ("#f6eedb", "#fffdf7", "{placed.sign.number}")
      :damaged => ("url(#hatched)", "#fffdf7", "{placed.sign.number}")
      :restored => ("url(#cross-hatched)", "none", "[{placed.sign.number}]")
    }

    expect drawn.contains("{rect_at(placed.area)} fill=\"{surface}\"")
    expect drawn.contains("{rect_at(placed.box)} fill=\"{fill}\"")
    expect drawn.contains(">{index + 1} {label}</text>")
    expect drawn.contains(`stroke-dasharray="none"`) == (placed.sign.condition != :restored)
  }
}

test "each share is shaded as what was typed, and only signs have boxes and numbers" (
  wall: Wall,
  direction: Direction,
  flow: Flow,
) {
  laid_out = lay_out(samples.code_of(wall), direction, flow)
  elements = elements_of(draw("wall", laid_out))
  typed = samples.grouping_of(wall)
  shares = shares_in(elements)
  expect shares.map(share => hatching(elements, share))
    == samples.leaves_in(typed).map(leaf => match samples.condition_of(leaf) {
      some(:intact) => 0
      some(:damaged) => 1
      some(:restored) | none => 2
    })

  expect shares.map(share => area_of(share)) == laid_out.root.leaves().map(each => each.area)

  expect on_wall(elements, "text").size == typed.signs().size

  // A crowded sign's dashes are drawn a second time, in the same place.
  outlined = elements.filter(each => each.section == "wall" and each.attributes.has("fill-opacity"))
  expect Set.of(outlined.map(each => area_of(each)))
    == Set.of(samples.signs_in(laid_out.root).map(each => each.box))
}

test "each label is inside its own sign's box" (wall: Wall, direction: Direction, flow: Flow) {
  elements = elements_of(draw("wall", lay_out(samples.code_of(wall), direction, flow)))
  for figure in figures_in(elements, "wall") {
    label = figure.label
    (along, across) = (text_width(elements, label) / 2, label.number("font-size") / 2)
    is_turned = label.get("transform").ends_with("rotate(-90)")
    (half_width, half_height) = if is_turned { (across, along) } else { (along, across) }
    expect figure.box.bounds().holds(Bounds {
      left: label.origin.x - half_width,
      top: label.origin.y - half_height,
      right: label.origin.x + half_width,
      bottom: label.origin.y + half_height,
    })
  }
}

test "only a thin sign's label is turned" {
  picture = draw("wall", lay_out("A1-M17-N35"))
  expect drawn_signs(picture).map(drawn => drawn.contains("rotate(-90)")) == [false, true, false]
}

// ## Frames

test "each line, block and inner group has a frame" {
  picture = draw("wall", lay_out("A1-X1*X1:N35"))
  expect picture.count(`fill="none" stroke="#5c4a2e"`) == 1
  expect picture.count(`fill="none" stroke="#8a7650"`) == 2
  expect picture.count(`fill="none" stroke="#3d7ea6"`) == 2
}

// The area of each block of a line or a cartouche, with inner ones first.
fn blocks_in(node: Node) -> List<Rect> {
  :group(kind, _, nodes) = node else return []
  var areas = nodes.flat_map(inner => blocks_in(inner))
  for inner in nodes {
    is_ring_end = inner is :leaf(placed) and placed.leaf is :ring(_, _)
    if kind is :line | :cartouche and not is_ring_end { areas.push(inner.area()) }
  }

  areas
}

test "the frames are around just the layout's lines, blocks and inner groups" (
  wall: Wall,
  direction: Direction,
  flow: Flow,
) {
  laid_out = lay_out(samples.code_of(wall), direction, flow)
  drawn = draw("wall", laid_out).lines()
  for (color, areas) in [
    ("#5c4a2e", areas_of(laid_out.root, [:line])),
    ("#8a7650", blocks_in(laid_out.root)),
    ("#3d7ea6", areas_of(laid_out.root, [:stack, :row])),
  ] {
    frames = drawn.filter(line => line.contains("fill=\"none\" stroke=\"{color}\""))
    expect frames.size == areas.size
    for at, area in areas { expect frames[at].contains(rect_at(area)) }
  }
}

// ## Dashes

fn drawn_with(proportion: Str, code: Str, style: Style = :full) -> List<Element> {
  elements_of(draw("wall", lay_out(code, using: samples.supplied_for_a1(proportion)), style))
}

// What a rectangle's line covers, if `outward`, or else the hole inside that. It's in half units.
fn edge_of_line(rect: Element, outward: Bool) -> Bounds {
  reach = if outward { rect.number("stroke-width") } else { -rect.number("stroke-width") }
  Bounds { left, top, right, bottom } = rect.bounds()
  Bounds {
    left: 2 * left - reach,
    top: 2 * top - reach,
    right: 2 * right + reach,
    bottom: 2 * bottom + reach,
  }
}

fn paints_over(later: Element, box: Element) -> Bool {
  (a, b) = (edge_of_line(later, true), edge_of_line(box, true))
  meets =
    max(a.left, b.left) < min(a.right, b.right) and max(a.top, b.top) < min(a.bottom, b.bottom)
  meets and not (later.get("fill") == "none" and edge_of_line(later, false).holds(b))
}

// Nothing but other dashes is painted over a dashed box, after the last time that it's drawn.
// Black dashes also need a white line under them, unless they're clear of every earlier outline and
// frame, and that line counts as part of them.
fn expect_dashes_to_show(elements: [Element], style: Style) {
  rects = on_wall(elements, "rect")
  dashed = rects.map(rect => rect.attributes.has("stroke-dasharray") and is_dashed(rect))
  is_white = rects.map(rect => style is :plain and rect.get("stroke") == "#ffffff")
  for at, box in rects {
    if not dashed[at] or rects[at + 1..].any(again => again.attributes == box.attributes) {
      continue
    }

    if at > 0 and is_white[at - 1] {
      expect edge_of_line(rects[at - 1], true) == edge_of_line(box, true)
    } else if style is :plain {
      expect rects[..at].all(earlier => not paints_over(earlier, box))
    }

    for later in at + 1..rects.size {
      expect dashed[later] or is_white[later] or not paints_over(rects[later], box)
    }
  }
}

test "a restored sign that's smaller than one dash still has a broken outline" {
  elements = drawn_with(each("0.0001,0.0001", "0.008,0.008", "0.0001,0.02"), "[A1]")
  expect is_dashed(figures_in(elements, "wall")[0].box)
}

test "a restored sign with next to no margin isn't outlined by a frame or by its neighbor" {
  expect_dashes_to_show(drawn_with(each("100,100", "20,20"), each("[A1]", "A1*[A1]*A1")), :full)
}

test "a plain picture's dashes aren't lost in a frame, or in a neighbor's outline" {
  proportion = each("100,100", "20,20")
  code = each("[A1]", "A1*[A1]*A1", "[A1-A1]", "//", "//-//!A1-/")
  expect_dashes_to_show(drawn_with(proportion, code, :plain), :plain)
}

test "with any proportions, just the restored signs are dashed, and all are in the picture" (
  wall: Wall,
  drawn: DrawnProportions,
  direction: Direction,
  flow: Flow,
) {
  laid_out = lay_out_drawn(wall, drawn, direction, flow) else return
  elements = elements_of(draw("wall", laid_out))
  figures = figures_in(elements, "wall")
  expect figures.map(figure => is_dashed(figure.box))
    == samples.grouping_of(wall).signs().map(sign => sign.condition == :restored)
  expect figures.all(figure => size_of_page(elements).holds(figure.area.bounds()))
  expect_dashes_to_show(elements, :full)

  // No other box is dashed.
  restored = figures.filter(figure => is_dashed(figure.box)).map(figure => figure.box.bounds())
  for rect in on_wall(elements, "rect").filter(each => each.attributes.has("stroke-dasharray")) {
    expect is_dashed(rect) == restored.has(rect.bounds())
  }
}

test "in a plain picture, just the restored signs and the gaps are dashed, and their dashes show" (
  wall: Wall,
  drawn: DrawnProportions?,
  direction: Direction,
  flow: Flow,
) {
  laid_out = lay_out_drawn(wall, drawn, direction, flow) else return
  elements = elements_of(draw("wall", laid_out, :plain))
  figures = figures_in(elements, "wall")
  typed = samples.leaves_in(samples.grouping_of(wall)).filter(leaf => leaf is not :ring(_, _))
  expect figures.map(figure => is_dashed(figure.box))
    == typed.map(leaf => samples.condition_of(leaf) is none | some(:restored))

  gaps = figures.filter(figure => figure.label.text == "gap")
  expect gaps.map(gap => area_of(gap.box))
    == laid_out.root.leaves().filter(each => each.leaf is :gap(_)).map(each => each.area)
  expect_dashes_to_show(elements, :plain)
}

// ## The key

test "the key shows each condition with its own shading and line, beside its word" (
  direction: Direction,
) {
  elements = elements_of(draw("wall", lay_out("A1", direction)))
  key = figures_in(elements, "key")
  expect key.map(entry => (entry.label.text, hatching(elements, entry.area), is_dashed(entry.box)))
    == [("intact", 0, false), ("damaged", 1, false), ("lost, restored", 2, true)]
  expect key[2].box.get("stroke") != key[0].box.get("stroke")

  // Each word is beside its own sample, and ends before the next one.
  for at, entry in key {
    (sample, word) = (entry.area.bounds(), entry.label.bounds())
    expect sample.holds(entry.box.bounds())
    expect sample.right < word.left < sample.right + 1_000 and sample.top < word.top < sample.bottom
    if key.get(at + 1) is some(next) {
      expect word.left + text_width(elements, entry.label) < next.area.bounds().left
    }
  }
}

// What a reader matches against the key.
fn Figure.colors(self) -> (Text, Text, Text) {
  (@area.get("fill"), @box.get("fill"), @box.get("stroke"))
}

test "a reader who looks a sign up in the key finds what was typed" (
  wall: Wall,
  direction: Direction,
  flow: Flow,
) {
  elements = elements_of(draw("wall", lay_out(samples.code_of(wall), direction, flow)))
  key = figures_in(elements, "key")
  figures = figures_in(elements, "wall")
  typed = samples.grouping_of(wall).signs()
  expect figures.size == typed.size

  for at, figure in figures {
    found = key.filter(entry => entry.colors() == figure.colors()).map(entry => entry.label.text)
    expect found == match typed[at].condition {
      :intact => ["intact"]
      :damaged => ["damaged"]
      :restored => ["lost, restored"]
    }

    expect figure.label.get("fill") == figure.box.get("stroke")
  }
}

test "the key has an entry for a gap, with no box, only if the wall has one" {
  usual = elements_of(draw("wall", lay_out("[A1]"))).filter(each => each.section == "key")
  elements = elements_of(draw("wall", lay_out(each("//", "A1-[#X1:/#]"))))
  key = elements.filter(each => each.section == "key")
  expect usual.size == 9 and key[..9] == usual
  [sample, words] = key[9..] else panic("the entry is a surface and some words")
  expect hatching(elements, sample) == 2 and words.text == "lost, a gap"
  expect usual[8].bounds().left + text_width(elements, usual[8]) < sample.bounds().left
  expect sample.bounds().right < words.bounds().left
}

// ## The heading and the page

test "the heading is escaped, and says which way to read" {
  picture = draw("<north> & east", lay_out("A1", :right_to_left))
  expect picture.contains(">&lt;north&gt; &amp; east (← read right to left)</text>")
  expect draw("east", lay_out("A1")).contains(">east (read left to right →)</text>")
}

test "the heading says when the wall is in columns" {
  expect draw("jamb", lay_out("A1", :left_to_right, :columns))
    .contains(">jamb (in columns, read left to right →)</text>")
  expect draw("jamb", lay_out("A1", :right_to_left, :columns))
    .contains(">jamb (← read right to left, in columns)</text>")
}

test "a long name in Japanese fits in the picture" (direction: Direction) {
  name = "ウセルハト墓の前室北壁上段にある供物奉納場面の銘文第一行から第三行まで"
  elements = elements_of(draw(name, lay_out("A1", direction)))
  heading = elements.first_where(each => each.name == "text") else panic("there's no heading")

  // Each of these characters is as wide as the font is high, which is four tenths more than most.
  extra = name.char_count() * elements[0].number("font-size") * 4 / 10
  anchor = heading.bounds().left
  room = if direction is :left_to_right { size_of_page(elements).right - anchor } else { anchor }
  expect text_width(elements, heading) + extra <= room
}

test "the heading, the wall and the key are all in the picture, one below the other" (
  wall: Wall,
  direction: Direction,
  flow: Flow,
) {
  name = each("a", "the lintel of the second door in the north wall of the offering chapel")
  elements = elements_of(draw(name, lay_out(samples.code_of(wall), direction, flow)))
  page = size_of_page(elements)
  heading = elements.first_where(each => each.name == "text") else panic("there's no heading")
  anchor = heading.bounds()
  width = text_width(elements, heading)
  left = if heading.get("text-anchor") == "end" { anchor.left - width } else { anchor.left }
  top = anchor.top - elements[0].number("font-size")
  expect page.holds(Bounds { left, top, right: left + width, bottom: anchor.bottom })

  key = elements.filter(each => each.section == "key")
  for element in key {
    bounds = element.bounds()
    expect page.holds(bounds)
    expect page.holds(Bounds { ..bounds, right: bounds.left + text_width(elements, element) })
  }

  // The heading begins where the first line does.
  first = shares_in(elements)[0].bounds()
  expect anchor.left == if direction is :left_to_right { first.left } else { first.right }

  for rect in on_wall(elements, "rect") {
    bounds = rect.bounds()
    expect page.holds(bounds)
    expect anchor.bottom < bounds.top and bounds.bottom < key[0].bounds().top
  }
}

test "the two directions' walls mirror each other across the whole picture" (
  wall: Wall,
  flow: Flow,
) {
  forward = elements_of(draw("wall", lay_out(samples.code_of(wall), :left_to_right, flow)))
  backward = elements_of(draw("wall", lay_out(samples.code_of(wall), :right_to_left, flow)))
  page = size_of_page(forward)
  expect size_of_page(backward) == page and backward.size == forward.size

  wall_width = lay_out(samples.code_of(wall), :left_to_right, flow).root.area().width()
  for at, element in forward {
    if element.section == "wall" and element.name == "path" {
      expect backward[at].points()
        == element.points().map(point => Point { ..point, x: wall_width - point.x })
    }

    if element.section != "wall" or element.name != "rect" { continue }
    bounds = element.bounds()
    expect backward[at].bounds()
      == Bounds { ..bounds, left: page.right - bounds.right, right: page.right - bounds.left }
  }
}

// ## What a plain picture leaves out

test "a plain picture is black on white, with nothing filled in and no key" (
  wall: Wall,
  direction: Direction,
  flow: Flow,
) {
  laid_out = lay_out(samples.code_of(wall), direction, flow)
  elements = elements_of(draw("wall", laid_out, :plain))
  [_, paper, heading, group, ..] = elements else panic("the picture is incomplete")
  page = size_of_page(elements)
  expect paper.bounds() == page and paper.get("fill") == "#ffffff"
  expect heading.text == "wall ({described(direction, flow)})"
    and not heading.attributes.has("fill")

  for at in 4..elements.size {
    element = elements[at]
    expect element.section == "wall"
    if element.name == "g" { continue }
    expect element.get("fill") == if element.name == "text" { "#000000" } else { "none" }

    // A white line is only ever the ground for the dashes that come next.
    if element.attributes.get("stroke") is some(color) and color != "#000000" {
      dashes = elements[at + 1]
      expect color == "#ffffff" and is_dashed(dashes) and dashes.bounds() == element.bounds()
    }
  }

  // There's only the border below the wall, and beside the wider of it and the heading.
  (width, height) = (laid_out.root.area().width(), laid_out.root.area().height())
  expect heading.bounds().bottom < group.origin.y and page.bottom == group.origin.y + height + 2_000
  needed = max(width, text_width(elements, heading))
  expect needed + 4_000 <= page.right < needed + 5_000
  (heading_inset, wall_inset) = match direction {
    :left_to_right => (heading.bounds().left, group.origin.x)
    :right_to_left => (page.right - heading.bounds().left, page.right - group.origin.x - width)
  }

  expect heading_inset == 2_000 and wall_inset == 2_000
}

// All that's said of an element but its colors.
fn uncolored(element: Element) -> (Text, List<Text>) {
  (
    element.text,
    element.attributes.filter_map((name, value) => {
      if name == "fill" or name == "stroke" { none } else { "{name}={value}" }
    }),
  )
}

test "a plain picture has the full one's boxes, labels, rings and lines, and no other frames" (
  wall: Wall,
  drawn: DrawnProportions?,
  direction: Direction,
  flow: Flow,
) {
  laid_out = lay_out_drawn(wall, drawn, direction, flow) else return
  full = elements_of(draw("wall", laid_out))
  plain = elements_of(draw("wall", laid_out, :plain))

  signs = figures_in(plain, "wall").filter(figure => figure.label.text != "gap")
  expect signs.map(figure => (uncolored(figure.box), uncolored(figure.label)))
    == figures_in(full, "wall").map(figure => (uncolored(figure.box), uncolored(figure.label)))
  expect on_wall(plain, "path").map(path => uncolored(path))
    == on_wall(full, "path").map(path => uncolored(path))

  inked = on_wall(plain, "rect").filter(rect => rect.get("stroke") == "#000000")
  frames = inked.filter(rect => not rect.attributes.has("stroke-dasharray"))
  expect frames.map(frame => area_of(frame)) == areas_of(laid_out.root, [:line])
  outlines = inked.filter(rect => rect.attributes.has("stroke-dasharray"))
  boxed = laid_out.root.leaves().filter(placed => placed.leaf is not :ring(_, _))
  expect Set.of(outlines.map(each => area_of(each))) == Set.of(boxed.map(each => each.box))
}

test "damage makes no difference to a plain picture" (
  wall: Wall,
  direction: Direction,
  flow: Flow,
) {
  code = samples.code_of(wall)
  undamaged = code.replace("[#", "").replace("#]", "")
  expect draw("wall", lay_out(code, direction, flow), :plain)
    == draw("wall", lay_out(undamaged, direction, flow), :plain)
}

// ## Whole pictures

// These notice what the tests above don't look at, such as an opacity. If a picture is meant to
// change, look at the new one in a viewer before you save it here.
const approved_picture: [u8] = embed "golden/right-to-left.svg"
const approved_columns: [u8] = embed "golden/columns.svg"
const approved_plain: [u8] = embed "golden/plain.svg"

test "a right-to-left picture is just as it was when it was approved" {
  picture = draw("sample", lay_out("M17*([#X1:N35#])-[A1:X1*X1!N35]-A1", :right_to_left))
  expect picture.lines() == approved_picture.utf8_lossy().lines()
}

test "a picture in columns, with a cartouche and gaps, is just as it was when it was approved" {
  picture = draw("sample", lay_out("<N35-[#X1#]*/-[A1>]!M17-//", flow: :columns))
  expect picture.lines() == approved_columns.utf8_lossy().lines()
}

test "a plain picture is just as it was when it was approved" {
  laid_out = lay_out("<N35-[#X1#]*/-[A1>]!M17-//-[X1]:[#N35#]", :right_to_left)
  expect draw("sample", laid_out, :plain).lines() == approved_plain.utf8_lossy().lines()
}
