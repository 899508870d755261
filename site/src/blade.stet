// Which heads the sword touches.
import ./geometry { Point }
import ./skeleton { Figure, head_radius }

// The head whose face is under the pointer. `slack` is how far the pointer may miss by.
pub fn head_at(figure: Figure, point: Point, slack: F64) -> Int? {
  nearest = try figure.heads().min_by(i => figure.tip(i).distance(point).to_int_clamped())
  if figure.tip(nearest).distance(point) <= max(head_radius + 4.0, slack) { nearest } else { none }
}

// The heads whose faces or own necks a swipe passes through, nearest its start first.
pub fn heads_across(figure: Figure, from: Point, to: Point) -> List<Int> {
  figure.heads()
    .filter(
      i => figure.tip(i).distance_to_line(from, to) <= head_radius
        or crosses(figure.line(i), from, to)
    )
    .sorted_by(i => figure.tip(i).distance(from).to_int_clamped())
}

fn crosses(line: [Point], from: Point, to: Point) -> Bool {
  for i in 1..line.size {
    if are_astride(from, to, line[i - 1], line[i]) and are_astride(line[i - 1], line[i], from, to) {
      return true
    }
  }

  false
}

// Whether two points are on opposite sides of the endless line through `from` and `to`.
fn are_astride(from: Point, to: Point, a: Point, b: Point) -> Bool {
  (to.minus(from).cross(a.minus(from)) > 0.0) != (to.minus(from).cross(b.minus(from)) > 0.0)
}
