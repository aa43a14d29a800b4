import ./geometry { Direction }
import ./samples { DrawnProportions, Wall, lay_out, lay_out_drawn }

// A line of the outline, as a reader takes it. Lengths are in the layout's units.
data Line { indent: Int, title: Text, numbers: List<Int> }

fn units_in(length: Str) -> Int {
  (whole, places) = length.cut('.')
  "{whole}{(places else "").pad_end(4, '0')}".to_int() else panic("{length} isn't a length")
}

const separators = ascii_set(",x")

fn read_line(line: Str) -> Line {
  (title, some(position)) = line.trim_start().cut_text(" at ") else panic("no position in {line}")
  Line {
    indent: line.size - line.trim_start().size,
    title,
    numbers: position.replace(" size ", ",").split_in(separators).map(each => units_in(each)),
  }
}

fn numbers_of(rect: Rect) -> List<Int> {
  [rect.left, rect.top, rect.right - rect.left, rect.bottom - rect.top]
}

fn expected_lines(node: Node, indent: Int, flow: Flow) -> List<Line> {
  match node {
    :leaf(placed) => {
      (title, rect) = match placed.leaf {
        :sign(sign) => match sign.condition {
          :intact => ("{sign.number} intact", placed.box)
          :damaged => ("{sign.number} damaged", placed.box)
          :restored => ("[{sign.number}] restored", placed.box)
        }
        :gap(_) => ("gap", placed.area)
        :ring(:start, condition) => ("ring-start {condition}", placed.area)
        :ring(:end, condition) => ("ring-end {condition}", placed.area)
      }

      [Line { indent, title, numbers: numbers_of(rect) }]
    }
    :group(kind, area, nodes) => {
      title = if flow is :columns { kind.name.replace("line", "column") } else { "{kind.name}" }
      heading: List<Line> = [Line { indent, title, numbers: numbers_of(area) }]
      heading + nodes.flat_map(inner => expected_lines(inner, indent + 2, flow))
    }
  }
}

test "the outline reads back as the same groups, signs, damage and boxes" (
  wall: Wall,
  drawn: DrawnProportions,
  direction: Direction,
  flow: Flow,
) {
  laid_out = lay_out_drawn(wall, drawn, direction, flow) else return
  expect write(laid_out).lines().map(line => read_line(line))
    == expected_lines(laid_out.root, 0, flow)
}

// A restored ring end has brackets in place of its word, as a restored sign does.
table plain_title(full_title: Str) -> Text {
  "ring-start restored" => "[ring-start]"
  "ring-end restored"   => "[ring-end]"
  else                  => full_title.cut(' ').0
}

test "a plain outline differs only in having no word for a condition" (
  wall: Wall,
  drawn: DrawnProportions?,
  direction: Direction,
  flow: Flow,
) {
  laid_out = lay_out_drawn(wall, drawn, direction, flow) else return
  expect write(laid_out, :plain).lines().map(line => read_line(line))
    == expected_lines(laid_out.root, 0, flow)
      .map(line => Line { ..line, title: plain_title(line.title) })
}

fn plain_leaves(code: Str) -> Text {
  write(lay_out(code), :plain).lines()[3..].map(line => read_line(line).title).join(" ")
}

// Damage is left out, but nothing that's lost reads like what survives.
test plain_leaves {
  "<A1>"      => "ring-start A1 ring-end"
  "[#<A1>#]"  => "ring-start A1 ring-end"
  "[<A1>]"    => "[ring-start] [A1] [ring-end]"
  "[<]//>"    => "[ring-start] gap ring-end"
  "[#</[>]#]" => "ring-start gap [ring-end]"
}
