// Draws a layout as an SVG picture, with a heading above the wall and a key below it.
// A plain picture is black on white, and has no key.
// Coordinates are in the layout's own units.
import markup
import unicode
import ./boxes { Node, Placed }
import ./geometry { Direction, Flow, Offset, Rect }
import ./layout { Layout }
import ./look { Look, Shading, Style }
import ./ring { Stroke }
import ./tree { Condition, Leaf, Sign }

const units_per_pixel = 80
const border = 2_000
const caption_height = 4_000
const caption_size = 1_200
const largest_label = 1_600
const key_entry_width = 15_000
const key_height = 2_400
const widest_outline = 100
const widest_frame = 180
const black = "#000000"
const white = "#ffffff"

// A character of a monospace font is about this wide, as a percentage of the font's size.
const character_width = 62

const patterns: Html = """
  <defs>
  <pattern id="hatched" width="700" height="700" patternUnits="userSpaceOnUse">
  <rect width="700" height="700" fill="#e3d3b0"/>
  <path d="M0 700L700 0" stroke="#8a7650" stroke-width="70"/>
  </pattern>
  <pattern id="cross-hatched" width="700" height="700" patternUnits="userSpaceOnUse">
  <rect width="700" height="700" fill="#dcdcdc"/>
  <path d="M0 700L700 0M0 0L700 700" stroke="#b4b4b4" stroke-width="60"/>
  </pattern>
  </defs>
  """

table paint(shading: Shading) -> Str {
  :clear         => "#f6eedb"
  :hatched       => "url(#hatched)"
  :cross_hatched => "url(#cross-hatched)"
}

fn draw_area(area: Rect, shading: Shading) -> Html {
  """
    <rect x="{area.left}" y="{area.top}" width="{area.width()}" height="{area.height()}" fill="{paint(shading)}" shape-rendering="crispEdges"/>
    """
}

data Dashes { length: Int, space: Int }
data Pen { width: Int, dashes: Dashes? }

// Dashes that are short enough to break a line of this length.
fn dashes_along(length: Offset) -> Dashes {
  claim if length >= 2 {
    result.length > 0 and result.space > 0 and result.length + result.space <= length
  }

  longest = length.ceil_div(4)
  Dashes { length: min(350, longest), space: min(250, longest) }
}

fn dash_array(dashes: Dashes?) -> Text {
  dashes.map(each => "{each.length} {each.space}") else "none"
}

table ink(is_solid: Bool, style: Style) -> Str {
  true  | :full  => "#2b2118"
  false | :full  => "#a31515"
  _     | :plain => black
}

// A small box gets a finer line and shorter dashes, or one dash could go all the way around it.
fn pen_for(box: Rect, is_solid: Bool) -> Pen {
  claim (result.dashes is none) == is_solid

  // A dashed outline is broken at least twice, by spaces that are as wide as its line or wider.
  claim if box.left < box.right and box.top < box.bottom and result.dashes is some(dashes) {
    dashes.length > 0
      and dashes.space >= result.width > 0
      and dashes.length + dashes.space <= (box.right - box.left) + (box.bottom - box.top)
  }

  width = min(widest_outline, min(box.width(), box.height()).ceil_div(10))
  dashes = dashes_along(box.width() + box.height())
  Pen { width, dashes: if is_solid { none } else { dashes } }
}

fn draw_box(box: Rect, is_solid: Bool, style: Style) -> Html {
  fill = if is_solid and style is :full { "#fffdf7" } else { "none" }
  pen = pen_for(box, is_solid)
  """
    <rect x="{box.left}" y="{box.top}" width="{box.width()}" height="{box.height()}" fill="{fill}" fill-opacity="0.55" stroke="{ink(is_solid, style)}" stroke-width="{pen.width}" stroke-dasharray="{dash_array(pen.dashes)}"/>
    """
}

// The largest font in which a label fits inside a box.
fn label_size(label: Str, along: Int, across: Int) -> Int {
  min(largest_label, min(along * 90 / (label.size * character_width), across * 7 / 10))
}

// A label is turned on its side if it can then be much larger, as on a tall, thin sign.
fn draw_label(label: Str, box: Rect, is_solid: Bool, style: Style) -> Html {
  level = label_size(label, box.width(), box.height())
  turned = label_size(label, box.height(), box.width())
  (size, angle) = if 2 * turned > 3 * level { (turned, -90) } else { (level, 0) }
  x = box.left + box.width() / 2
  y = box.top + box.height() / 2
  """
    <text transform="translate({x} {y}) rotate({angle})" y="{size / 3}" font-size="{size}" text-anchor="middle" fill="{ink(is_solid, style)}">{label}</text>
    """
}

// A plain picture gives a gap a box too. With no shading, it would pass for a blank, intact wall.
table has_box(leaf: Leaf, style: Style) -> Bool {
  :sign(_)    | _      => true
  :gap(_)     | :full  => false
  :gap(_)     | :plain => true
  :ring(_, _) | _      => false
}

fn class_of(shown: Look) -> Str {
  if shown.condition is some(condition) { return condition.name }
  if shown.is_solid { "surviving" } else { "lost" }
}

// `ordinal` is the leaf's number in reading order, if it's a sign.
fn draw_boxed_leaf(placed: Placed, ordinal: Int, style: Style) -> Html {
  shown = look.of(placed.leaf, style)
  words = if placed.leaf is :sign(_) { "{ordinal} {shown.label}" } else { shown.label }
  box = draw_box(placed.box, shown.is_solid, style)
  label = draw_label(words, placed.box, shown.is_solid, style)
  match style {
    :full => {
      area = draw_area(placed.area, shown.shading)
      "<g class=\"{class_of(shown)}\">{area}{box}{label}</g>\n"
    }
    :plain => "<g class=\"{class_of(shown)}\">{box}{label}</g>\n"
  }
}

// A leaf that has no box is just its shaded share of the wall.
fn draw_share(placed: Placed) -> Html {
  shown = look.of(placed.leaf, :full)
  area = draw_area(placed.area, shown.shading)
  "<g class=\"{shown.title()}\">{area}</g>\n"
}

fn draw_frame(area: Rect, stroke: Str, stroke_width: Int) -> Html {
  """
    <rect x="{area.left}" y="{area.top}" width="{area.width()}" height="{area.height()}" fill="none" stroke="{stroke}" stroke-width="{stroke_width}"/>

    """
}

fn draw_block_frame(block: Node) -> Html { draw_frame(block.area(), "#8a7650", 90) }

// Inner groups come first, so that the heavier frames of outer ones cover theirs.
fn draw_group_frames(edit drawn: List<Html>, node: Node) {
  :group(kind, area, nodes) = node else return
  for inner in nodes { draw_group_frames(edit drawn, inner) }
  match kind {
    :inscription => {}
    :line => {
      for block in nodes { drawn.push(draw_block_frame(block)) }
      drawn.push(draw_frame(area, "#5c4a2e", widest_frame))
    }
    :cartouche => for block in nodes[1..nodes.size - 1] { drawn.push(draw_block_frame(block)) }
    :stack | :row => drawn.push(draw_frame(area, "#3d7ea6", 60))
  }
}

fn draw_frames(edit drawn: List<Html>, inscription: Node, style: Style) {
  match style {
    :full => draw_group_frames(edit drawn, inscription)
    :plain => {
      :group(_, _, lines) = inscription else panic("an inscription is a group of lines")
      for line in lines { drawn.push(draw_frame(line.area(), black, widest_frame)) }
    }
  }
}

fn draw_stroke(stroke: Stroke, style: Style) -> Html {
  dashes = dash_array(if stroke.is_solid { none } else { dashes_along(stroke.length) })
  """
    <path class="{stroke.name}" d="{stroke.path}" fill="none" stroke="{ink(stroke.is_solid, style)}" stroke-width="{ring.line_width}" stroke-dasharray="{dashes}"/>

    """
}

fn draw_rings(edit drawn: List<Html>, node: Node, direction: Direction, flow: Flow, style: Style) {
  match node {
    :group(:inscription | :line, _, nodes) => for inner in nodes {
      draw_rings(edit drawn, inner, direction, flow, style)
    }
    :group(:cartouche, area, nodes) => for part in nodes {
      for stroke in ring.strokes_at(part, area, direction, flow) {
        drawn.push(draw_stroke(stroke, style))
      }
    }
    :group(:stack | :row, _, _) | :leaf(_) => {}
  }
}

// Whether a box has so little margin that a frame, or a neighbor's outline, could reach its own.
fn is_crowded(placed: Placed) -> Bool {
  (area, box) = (placed.area, placed.box)
  across = min(box.left - area.left, area.right - box.right)
  down = min(box.top - area.top, area.bottom - box.bottom)
  2 * min(across, down) < widest_outline + widest_frame
}

fn redraw_dashes(edit drawn: List<Html>, box: Rect, style: Style) {
  // Black dashes wouldn't show on top of a black line, so their way is cleared first.
  if style is :plain {
    drawn.push(draw_frame(box, white, pen_for(box, false).width))
  }

  drawn.push("{draw_box(box, false, style)}\n")
}

fn draw_wall(laid_out: Layout, leaves: [Placed], style: Style) -> List<Html> {
  var drawn = List<Html>(), sign_count = 0
  for placed in leaves {
    if placed.leaf is :sign(_) { sign_count += 1 }
    if has_box(placed.leaf, style) {
      drawn.push(draw_boxed_leaf(placed, sign_count, style))
    } else if style is :full {
      drawn.push(draw_share(placed))
    }
  }

  draw_frames(edit drawn, laid_out.root, style)
  draw_rings(edit drawn, laid_out.root, laid_out.direction, laid_out.flow, style)

  // A solid line on top of a lost leaf's dashes would outline it as if it survived.
  for placed in leaves {
    if has_box(placed.leaf, style) and not look.survives(placed.leaf) and is_crowded(placed) {
      redraw_dashes(edit drawn, placed.box, style)
    }
  }

  drawn
}

table meaning(condition: Condition) -> Str {
  :intact   => "intact"
  :damaged  => "damaged"
  :restored => "lost, restored"
}

fn draw_key_entry(sample: Leaf, words: Str, position: Size) -> Html {
  left = position * key_entry_width
  swatch = Rect { left, top: 0, right: left + 3_000, bottom: key_height }
  inside = Rect { left: left + 500, top: 500, right: left + 2_500, bottom: 1_900 }
  shown = look.of(sample, :full)
  area = draw_area(swatch, shown.shading)
  box: Html = if has_box(sample, :full) { draw_box(inside, shown.is_solid, :full) } else { "" }
  "{area}{box}<text x=\"{left + 3_800}\" y=\"1600\">{words}</text>\n"
}

fn draw_key(has_gap: Bool) -> List<Html> {
  var key = Condition.all.map(condition => {
    draw_key_entry(:sign(Sign { number: "", condition }), meaning(condition), Int(condition))
  })

  if has_gap {
    key.push(draw_key_entry(:gap(:square), "lost, a gap", key.size))
  }

  key
}

table described(direction: Direction, flow: Flow) -> Str {
  :left_to_right | :lines   => "read left to right →"
  :right_to_left | :lines   => "← read right to left"
  :left_to_right | :columns => "in columns, read left to right →"
  :right_to_left | :columns => "← read right to left, in columns"
}

// The room for each part of the picture.
data Page { whole: Rect, heading: Rect, wall: Rect, key: Rect? }

fn lay_out_page(
  wall: Rect,
  heading_width: Offset,
  key_width: Offset?,
  direction: Direction,
) -> Page {
  // Each part gets all the room that it needs, inside the picture and clear of the others.
  claim result.whole.left == 0 and result.whole.top == 0
  claim result.wall.width() == wall.width() and result.wall.height() == wall.height()
  claim result.heading.width() >= heading_width
  claim every part in [result.heading, result.wall] { geometry.contains(result.whole, part) }
  claim result.heading.bottom <= result.wall.top
  claim if key_width is some(needed) {
    result.key is some(key)
      and key.width() >= needed
      and geometry.contains(result.whole, key)
      and result.wall.bottom <= key.top
  }

  // A key that's left out takes no room.
  claim if key_width is none {
    result.key is none
      and result.whole.bottom == result.wall.bottom + border
      and result.whole.right == max(wall.width(), heading_width) + 2 * border
  }

  // The wall begins at the side where the reading does.
  claim if direction is :left_to_right {
    result.wall.left == result.heading.left
  } else {
    result.wall.right == result.heading.right
  }

  right = border + max(wall.width(), max(heading_width, key_width else 0))
  wall_top = border + caption_height
  wall_bottom = wall_top + wall.height()
  bottom = if key_width is none { wall_bottom } else { wall_bottom + caption_height }
  wall_left = if direction is :left_to_right { border } else { right - wall.width() }
  Page {
    whole: Rect { left: 0, top: 0, right: right + border, bottom: bottom + border },
    heading: Rect { left: border, top: border, right, bottom: wall_top },
    wall: Rect {
      left: wall_left,
      top: wall_top,
      right: wall_left + wall.width(),
      bottom: wall_bottom,
    },
    key: key_width.map(_ => Rect { left: border, top: bottom - key_height, right, bottom }),
  }
}

pub fn draw(name: Str, laid_out: Layout, style: Style = :full) -> Text {
  leaves = laid_out.root.leaves()
  drawn = draw_wall(laid_out, leaves, style)

  // Only a full picture has shading, which needs its patterns and a key to explain it.
  (definitions, key): (Html, List<Html>?) = match style {
    :full => ("{patterns}\n", draw_key(leaves.any(placed => placed.leaf is :gap(_))))
    :plain => ("", none)
  }

  heading = "{name} ({described(laid_out.direction, laid_out.flow)})"
  heading_width = unicode.display_width(heading) * caption_size * character_width / 100
  key_width = key.map(entries => entries.size * key_entry_width)
  page = lay_out_page(laid_out.root.area(), heading_width, key_width, laid_out.direction)
  (width, height) = (page.whole.width(), page.whole.height())

  // Like the wall, the heading begins at the side where the reading does.
  (heading_x, anchor) = match laid_out.direction {
    :left_to_right => (page.heading.left, "start")
    :right_to_left => (page.heading.right, "end")
  }

  below: Html = if key is some(entries) and page.key is some(room) {
    "<g id=\"key\" transform=\"translate({room.left} {room.top})\">\n{entries}</g>\n"
  } else {
    ""
  }

  picture: Html = """
    <svg xmlns="http://www.w3.org/2000/svg" width="{width / units_per_pixel}" height="{height / units_per_pixel}" viewBox="0 0 {width} {height}" font-family="monospace" font-size="{caption_size}">
    {definitions}<rect width="{width}" height="{height}" fill="{white}"/>
    <text x="{heading_x}" y="{page.heading.top + caption_height / 2}" text-anchor="{anchor}">{heading}</text>
    <g id="wall" transform="translate({page.wall.left} {page.wall.top})">
    {drawn}</g>
    {below}</svg>

    """

  picture.xml()
}
