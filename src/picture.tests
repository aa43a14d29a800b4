// Reads an SVG picture back as a viewer would, so that tests can ask what's shown and where.
// It knows only the part of SVG that svg.stet needs, and shares no code with it.

pub data Point { x: Int, y: Int }
pub data Bounds { left: Int, top: Int, right: Int, bottom: Int }

pub fn Bounds.holds(self, inner: Bounds) -> Bool {
  @left <= inner.left and inner.right <= @right and @top <= inner.top and inner.bottom <= @bottom
}

pub data Element {
  name: Text,
  attributes: Map<Text, Text>,
  text: Text = "",
  section: Text = "",                    // the nearest id around it
  origin: Point = Point { x: 0, y: 0 },  // where its 0,0 is in the picture
}

pub fn Element.get(self, attribute: Str) -> Text {
  @attributes.get(attribute) else panic("<{@name}> has no {attribute}")
}

// An attribute that's left out is 0.
pub fn Element.number(self, attribute: Str) -> Int {
  digits = @attributes.get(attribute) else return 0
  digits.to_int() else panic("{attribute} is {digits}")
}

pub fn Element.numbers(self, attribute: Str) -> List<Int> { numbers_in(@get(attribute)) }

fn numbers_in(text: Str) -> List<Int> {
  text.words().map(word => word.to_int() else panic("{word} isn't a number"))
}

// Where it is in the whole picture. For a text, that's just the point that it's anchored at.
pub fn Element.bounds(self) -> Bounds {
  left = @origin.x + @number("x")
  top = @origin.y + @number("y")
  Bounds { left, top, right: left + @number("width"), bottom: top + @number("height") }
}

const path_commands = ascii_set("MLQ ")

// The points that a path names, on the wall.
pub fn Element.points(self) -> List<Point> {
  numbers = numbers_in(@get("d").split_in(path_commands).join(" "))
  numbers.chunks(2).map(pair => Point { x: pair[0], y: pair[1] })
}

fn attributes_in(tag: Str) -> Map<Text, Text> {
  pieces = tag.split('"').list()
  var attributes = Map<Text, Text>()
  for at in 0..pieces.size - 1 by 2 {
    attributes[pieces[at].trim().trim_suffix("=")] = pieces[at + 1]
  }

  attributes
}

fn moved(origin: Point, attributes: Map<Text, Text>) -> Point {
  transform = attributes.get("transform") else return origin
  move = transform.strip_prefix("translate(") else panic("unknown transform {transform}")
  [x, y] = numbers_in(move.cut(')').0) else panic("unknown transform {transform}")
  Point { x: origin.x + x, y: origin.y + y }
}

// Returns every element, in the order that they're painted.
pub fn elements_of(picture: Str) -> List<Element> {
  var elements = List<Element>()
  var open: List<Element> = [Element { name: "", attributes: Map() }]
  for piece in picture.split('<').list()[1..] {
    (tag, text) = piece.cut('>')
    parent = open.last() else panic("a tag is closed twice")
    if tag.strip_prefix("/") is some(name) {
      expect name == parent.name
      _ = open.pop()
      continue
    }

    (name, rest) = tag.cut(' ')
    attributes = attributes_in(rest else "")
    element = Element {
      name,
      attributes,
      text: text else "",
      section: parent.attributes.get("id") else parent.section,
      origin: moved(parent.origin, attributes),
    }

    elements.push(element)
    if not tag.ends_with("/") { open.push(element) }
  }

  expect open.size == 1
  elements
}

// The wall's elements that have this name, such as "rect".
pub fn on_wall(elements: [Element], name: Str) -> List<Element> {
  elements.filter(each => each.section == "wall" and each.name == name)
}
