// Rectangles, in whole units, with x running to the right and y running down.

pub type Offset = Int where it >= 0
pub type Positive = Int where it >= 1
pub type Axis = across | down
pub type Direction = left_to_right | right_to_left

// How a code's lines stand on the wall.
pub type Flow = lines | columns

pub data Extent { width: Positive, height: Positive }

pub data Rect { left: Offset, top: Offset, right: Offset, bottom: Offset }
  where left <= right, top <= bottom

// Other claims are stated in terms of these two, so they have claims of their own.
pub fn Rect.width(self) -> Offset {
  claim @left + result == @right

  @right - @left
}

pub fn Rect.height(self) -> Offset {
  claim @top + result == @bottom

  @bottom - @top
}

pub spec fn contains(outer: Rect, inner: Rect) -> Bool {
  outer.left <= inner.left
    and inner.right <= outer.right
    and outer.top <= inner.top
    and inner.bottom <= outer.bottom
}

pub spec fn overlap(a: Rect, b: Rect) -> Bool {
  max(a.left, b.left) < min(a.right, b.right) and max(a.top, b.top) < min(a.bottom, b.bottom)
}

// The part that begins at the left or the top, and is this long.
pub fn Rect.first_part(self, axis: Axis, length: Offset) -> Rect {
  require length <= if axis is :across { @width() } else { @height() }

  match axis {
    :across => Rect { ..self, right: @left + length }
    :down => Rect { ..self, bottom: @top + length }
  }
}

// Moves both of the sides that run along an axis inward.
pub fn Rect.narrowed(self, axis: Axis, each_side: Offset) -> Rect {
  require 2 * each_side <= if axis is :across { @height() } else { @width() }

  match axis {
    :across => Rect { ..self, top: @top + each_side, bottom: @bottom - each_side }
    :down => Rect { ..self, left: @left + each_side, right: @right - each_side }
  }
}

// Each is as far from one end of the wall as the other is from the other end.
pub spec fn are_mirrored(a: Rect, b: Rect, wall_width: Int) -> Bool {
  a.left + b.right == wall_width
    and a.right + b.left == wall_width
    and a.top == b.top
    and a.bottom == b.bottom
}

pub fn Rect.mirrored(self, wall_width: Offset) -> Rect {
  require @right <= wall_width

  Rect { ..self, left: wall_width - @right, right: wall_width - @left }
}

// Returns `part / whole` of a length, rounded down.
fn fraction_of(length: Offset, part: Offset, whole: Positive) -> Offset {
  require part <= whole
  claim result * whole <= length * part < (result + 1) * whole

  length.mul_div(part, whole, :floor) else never
}

// Shrinks an extent to this width if it's wider, and keeps its shape.
pub fn Extent.no_wider_than(self, width: Positive) -> Extent {
  if @width <= width { return self }
  Extent { width, height: @height.mul_div(width, @width, :ceiling) else never }
}

pub fn Extent.no_taller_than(self, height: Positive) -> Extent {
  if @height <= height { return self }
  Extent { width: @width.mul_div(height, @height, :ceiling) else never, height }
}

pub fn Extent.scaled(self, percent: Positive) -> Extent {
  Extent { width: (@width * percent).ceil_div(100), height: (@height * percent).ceil_div(100) }
}

pub spec fn is_before(first: Rect, second: Rect, axis: Axis, direction: Direction) -> Bool {
  match axis {
    :across if direction is :left_to_right => first.right <= second.left
    :across => second.right <= first.left
    :down => first.bottom <= second.top
  }
}

// Cuts a rectangle into a strip for each weight, in proportion to the weights.
pub fn Rect.cut(self, axis: Axis, weights: [Positive]) -> List<Rect> {
  claim result.size == weights.size
  claim every strip in result { contains(self, strip) }
  claim every j in 0..result.size {
    every i in 0..j { is_before(result[i], result[j], axis, :left_to_right) }
  }

  length = if axis is :across { @width() } else { @height() }
  total = weights.sum()
  var strips = List<Rect>(), weight_so_far = 0, start = 0
  for weight in weights {
    // Each edge comes from the running total, so that rounding errors don't add up.
    weight_so_far += weight
    end = fraction_of(length, weight_so_far, total)
    strips.push(match axis {
      :across => Rect { ..self, left: @left + start, right: @left + end }
      :down => Rect { ..self, top: @top + start, bottom: @top + end }
    })

    start = end
  }

  strips
}

// Centers a shape in a rectangle. The shape shrinks, with its margin, if the two don't fit.
pub fn Rect.fit(self, shape: Extent, margin: Offset) -> Rect {
  claim contains(self, result)

  // It's never enlarged, and it keeps its proportions to within a unit.
  claim result.width() <= shape.width and result.height() <= shape.height
  claim result.width() * shape.height < (result.height() + 1) * shape.width
  claim result.height() * shape.width < (result.width() + 1) * shape.height

  wanted = shape.with_margin(margin)
  room_across = min(@width(), wanted.width)
  room_down = min(@height(), wanted.height)
  is_width_tighter = room_across * wanted.height <= room_down * wanted.width
  (part, whole) = if is_width_tighter {
    (room_across, wanted.width)
  } else {
    (room_down, wanted.height)
  }

  width = fraction_of(shape.width, part, whole)
  height = fraction_of(shape.height, part, whole)
  left = @left + (@width() - width) / 2
  top = @top + (@height() - height) / 2
  Rect { left, top, right: left + width, bottom: top + height }
}

pub fn Extent.with_margin(self, margin: Offset) -> Extent {
  Extent { width: @width + 2 * margin, height: @height + 2 * margin }
}
