// These tests read the rings back from whole pictures.
import ./layout { Layout }
import ./picture { Element, Point, elements_of, on_wall }
import ./samples { DrawnProportions, Wall, lay_out, lay_out_drawn }
import ./svg

fn paths_in(laid_out: Layout) -> List<Element> {
  on_wall(elements_of(svg.draw("wall", laid_out)), "path")
}

// Points along a path, close enough together that it hardly bends between them.
fn course_of(path: Element) -> List<Point> {
  points = path.points()
  if not path.get("d").contains("Q") { return points }
  var course = List<Point>()
  for at in 0..points.size - 1 by 2 {
    (from, pull, to) = (points[at], points[at + 1], points[at + 2])
    for step in 0..=10 {
      (a, b, c) = ((10 - step) * (10 - step), 2 * step * (10 - step), step * step)
      course.push(Point {
        x: (a * from.x + b * pull.x + c * to.x) / 100,
        y: (a * from.y + b * pull.y + c * to.y) / 100,
      })
    }
  }

  course
}

// Rectangles that cover all that a path paints, including the width of its line.
fn reach_of(path: Element) -> List<Rect> {
  half = path.number("stroke-width") / 2
  expect path.get("fill") == "none" and half > 0
  course = course_of(path)
  List.filled_by(course.size - 1, at => {
    (a, b) = (course[at], course[at + 1])
    Rect {
      left: min(a.x, b.x) - half,
      top: min(a.y, b.y) - half,
      right: max(a.x, b.x) + half,
      bottom: max(a.y, b.y) + half,
    }
  })
}

fn do_meet(a: Rect, b: Rect) -> Bool {
  max(a.left, b.left) < min(a.right, b.right) and max(a.top, b.top) < min(a.bottom, b.bottom)
}

// The path shows a whole dash and a whole space, even if it runs straight between its two ends.
fn is_dashed(path: Element) -> Bool {
  if path.get("stroke-dasharray") == "none" { return false }
  [dash, space] = path.numbers("stroke-dasharray") else return false
  points = path.points()
  (first, last) = (points[0], points[points.size - 1])
  dash > 0 and space > 0 and dash + space <= max((last.x - first.x).abs(), (last.y - first.y).abs())
}

// A letter for each path in reading order, which is `d` if it's dashed and `s` if it's solid.
fn dashing(code: Str) -> Text {
  paths = paths_in(lay_out(code))
  paths.map(path => if is_dashed(path) { "d" } else { "s" }).join("")
}

// A ring has one path at its start, two beside each block and two at its end.
test dashing {
  "A1"                => ""
  "<A1>"              => "sssss"
  "[#<A1>#]"          => "sssss"
  "[<A1>]"            => "ddddd"
  "[<]A1>"            => "dssss"
  "<A1[>]"            => "sssdd"
  "<[A1]>"            => "sddss"
  "<[#//#]>"          => "sddss"
  "<[A1]:/-/*[#A1#]>" => "sddssss"
}

test "a ring is dashed even beside a block that's shorter than one dash" {
  flow = each(Flow.all)
  supplied = samples.supplied_for_a1(if flow is :lines { "0.02,100" } else { "100,0.02" })
  paths = paths_in(lay_out("<[A1]>", :left_to_right, flow, supplied))
  expect paths.map(path => is_dashed(path)) == [false, true, true, false, false]
}

fn cartouches_in(node: Node) -> List<List<Node>> {
  :group(kind, _, nodes) = node else return []
  if kind is :cartouche { [nodes] } else { nodes.flat_map(inner => cartouches_in(inner)) }
}

// Where something starts and ends along its line or column.
fn span(rect: Rect, flow: Flow) -> (Int, Int) {
  if flow is :lines { (rect.left, rect.right) } else { (rect.top, rect.bottom) }
}

fn along(point: Point, flow: Flow) -> Int {
  if flow is :lines { point.x } else { point.y }
}

// Takes one ring's paths: its start, both sides of each block, its end and its tie bar.
fn expect_ring(paths: [Element], parts: [Node], flow: Flow) {
  for at, path in paths {
    part = parts[(at + 1) / 2]
    (from, to) = span(part.area(), flow)
    expect path.points().all(point => from <= along(point, flow) <= to)

    survives =
      part.leaves().any(each => samples.condition_of(each.leaf) is some(:intact | :damaged))
    expect is_dashed(path) == not survives
    expect path.get("d").contains("Q") == (at == 0 or at == paths.size - 2)
  }

  // Each side runs unbroken from one rounded end to the other.
  (start, end) = (paths[0].points(), paths[paths.size - 2].points())
  var near = start[0], far = start[start.size - 1]
  for sides in paths[1..paths.size - 2].chunks(2) {
    expect sides[0].points()[0] == near and sides[1].points()[0] == far
    near = sides[0].points()[1]
    far = sides[1].points()[1]
  }

  expect end[0] == near and end[end.size - 1] == far

  // Both ends bulge outward, and the bar lies across the line, just beyond the last one's tip.
  forward = (along(near, flow) - along(start[0], flow)).sign()
  expect (along(start[0], flow) - along(start[2], flow)) * forward > 1_000
  expect (along(end[2], flow) - along(near, flow)) * forward > 1_000
  bar = paths[paths.size - 1]
  for point in bar.points() {
    expect (along(point, flow) - along(end[2], flow)) * forward == bar.number("stroke-width")
  }
}

test "each cartouche has a closed ring, dashed where nothing survives, that crosses no sign or gap" (
  wall: Wall,
  drawn: DrawnProportions?,
  direction: Direction,
  flow: Flow,
) {
  laid_out = lay_out_drawn(wall, drawn, direction, flow) else return
  paths = paths_in(laid_out)
  var used = 0
  for parts in cartouches_in(laid_out.root) {
    count = 2 * parts.size - 1
    expect_ring(paths[used..used + count], parts, flow)
    used += count
  }

  expect used == paths.size
  contents = laid_out.root.leaves().filter(placed => placed.leaf is not :ring(_, _))
  for reach in paths.flat_map(path => reach_of(path)) {
    expect contents.all(placed => not do_meet(reach, placed.box))
  }
}
