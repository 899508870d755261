// Points, bounds and frames on the paper. As in SVG, y grows downward. Angles are in radians.

pub data Point { x: F64 = 0.0, y: F64 = 0.0 }

pub fn Point.new(x: F64, y: F64) -> Point { Point { x, y } }
pub fn Point.toward(angle: F64) -> Point { Point(angle.cos(), angle.sin()) }

pub fn Point.plus(self, other: Point) -> Point { Point(@x + other.x, @y + other.y) }
pub fn Point.minus(self, other: Point) -> Point { Point(@x - other.x, @y - other.y) }
pub fn Point.times(self, factor: F64) -> Point { Point(@x * factor, @y * factor) }
pub fn Point.dot(self, other: Point) -> F64 { @x * other.x + @y * other.y }
pub fn Point.cross(self, other: Point) -> F64 { @x * other.y - @y * other.x }
pub fn Point.angle(self) -> F64 { @y.atan2(@x) }
pub fn Point.length(self) -> F64 { @dot(self).sqrt() }
pub fn Point.distance(self, other: Point) -> F64 { @squared_distance(other).sqrt() }

pub fn Point.squared_distance(self, other: Point) -> F64 {
  (dx, dy) = (@x - other.x, @y - other.y)
  dx * dx + dy * dy
}

pub fn Point.turned(self, angle: F64) -> Point {
  (cos, sin) = (angle.cos(), angle.sin())
  Point(@x * cos - @y * sin, @x * sin + @y * cos)
}

pub fn Point.mix(self, other: Point, share: F64) -> Point { @plus(other.minus(self).times(share)) }

// How far along the line from `from` to `to` its nearest point to this one is, from 0 to 1.
pub fn Point.share_along(self, from: Point, to: Point) -> F64 {
  line = to.minus(from)
  if line.dot(line) == 0.0 { return 0.0 }
  (@minus(from).dot(line) / line.dot(line)).clamp(0.0, 1.0)
}

pub fn Point.distance_to_line(self, from: Point, to: Point) -> F64 {
  @distance(from.mix(to, @share_along(from, to)))
}

// Whether the outline goes round this point, however many times. That's what SVG fills.
pub fn Point.is_inside(self, outline: [Point]) -> Bool {
  var turns = 0
  for i, from in outline {
    to = outline[(i + 1) % outline.size]
    if (from.y > @y) == (to.y > @y) { continue }
    if @x < from.x + (@y - from.y) / (to.y - from.y) * (to.x - from.x) {
      turns += if to.y > from.y { 1 } else { -1 }
    }
  }

  turns != 0
}

pub fn length_of(line: [Point]) -> F64 {
  var length = 0.0
  for i in 1..line.size { length += line[i].distance(line[i - 1]) }
  length
}

// Returns `count` points at even steps along a line, from one end of it to the other.
pub fn evenly_along(line: [Point], count: Int) -> List<Point> {
  require line.size >= 2 and count >= 2

  step = length_of(line) / F64(count - 1)
  var points: List<Point> = [line[0]], passed = 0.0
  for i in 1..line.size {
    length = line[i].distance(line[i - 1])
    while points.size < count - 1 and F64(points.size) * step < passed + length {
      points.push(line[i - 1].mix(line[i], (F64(points.size) * step - passed) / length))
    }

    passed += length
  }

  while points.size < count { points.push(line[line.size - 1]) }
  points
}

pub data Bounds { left: F64, top: F64, right: F64, bottom: F64 }

// With no points, these are the bounds of the origin.
pub fn Bounds.around(points: [Point]) -> Bounds {
  first = points.first() else Point {}
  var bounds = Bounds { left: first.x, top: first.y, right: first.x, bottom: first.y }
  for point in points {
    bounds = Bounds {
      left: min(bounds.left, point.x),
      top: min(bounds.top, point.y),
      right: max(bounds.right, point.x),
      bottom: max(bounds.bottom, point.y),
    }
  }

  bounds
}

pub fn Bounds.width(self) -> F64 { @right - @left }
pub fn Bounds.height(self) -> F64 { @bottom - @top }
pub fn Bounds.middle(self) -> Point { Point((@left + @right) / 2.0, (@top + @bottom) / 2.0) }

pub fn Bounds.corners(self) -> List<Point> { [Point(@left, @top), Point(@right, @bottom)] }

// Whether a point is inside these bounds, or within a margin of them on each axis.
pub fn Bounds.is_near(self, point: Point, margin: F64) -> Bool {
  @left - margin <= point.x <= @right + margin and @top - margin <= point.y <= @bottom + margin
}

pub fn Bounds.padded(self, margin: F64) -> Bounds {
  Bounds {
    left: @left - margin,
    top: @top - margin,
    right: @right + margin,
    bottom: @bottom + margin,
  }
}

// A place on the paper that has its own direction and size, like an SVG transform.
pub data Frame { origin: Point = Point {}, angle: F64 = 0.0, scale: F64 = 1.0 }

pub fn Frame.place(self, point: Point) -> Point { @origin.plus(point.turned(@angle).times(@scale)) }
