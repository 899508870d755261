import math { tau }
import random
import ./battle { Battle }
import ./bracket_helpers { brackets_of, kinked, square_body }
import ./hydra { Parts }
import ./neck { Dot }
import ./random_beast_helpers { random_drawing, regrowing_heads }

fn trail_of(corners: [(Int, Int)]) -> List<Point> {
  evenly_along(corners.map(((x, y)) => Point(F64(x), F64(y))), 50)
}

fn draw(edit hydra: Hydra, corners: [(Int, Int)]) {
  route = draw_neck(edit hydra, Figure.at_rest(hydra), trail_of(corners), 16.0, :pizza)
  expect Figure.at_rest(hydra).bones.any(bone => bone.route == route and bone.is_head)
}

fn has_head_near(hydra: Hydra, x: Int, y: Int) -> Bool {
  figure = Figure.at_rest(hydra)
  figure.heads().any(i => figure.tip(i).distance(Point(F64(x), F64(y))) < 2.0)
}

test "a body is closed, and a line or a speck isn't one" {
  body = body_from(trail_of([(0, 0), (100, 0), (100, 100), (0, 100), (0, 30)]))
  expect body.size == 40 and body[39] == Dot { y: 10 }
  expect body_from(trail_of([(0, 0), (100, 100), (100, 0), (0, 100), (0, 0)])).size == 40
  expect body_from(trail_of([(0, 0), (300, 300)])) fails Smudge.body_too_thin
  expect body_from(trail_of([(0, 0), (20, 0), (20, 20), (0, 20)])) fails Smudge.body_too_thin
  expect body_from([]) fails Smudge.body_too_thin
}

test "a neck starts at the body's edge, and ends where the pen did" {
  var hydra = Hydra(square_body())
  draw(edit hydra, [(0, 0), (0, -200)])
  draw(edit hydra, [(70, 20), (200, 20)])
  expect hydra.necks.map(neck => neck.pose.root) == [Dot { y: -60 }, Dot { x: 60, y: 20 }]
  expect has_head_near(hydra, 0, -200) and has_head_near(hydra, 200, 20)
}

test "however often a loop goes round, and either way, the body is just what's within it" (
  seed: u32,
) {
  var rng = random.new(seed)
  turns = (1.0 + 3.0 * rng.float()) * if rng.chance(0.5) { 1.0 } else { -1.0 }
  (first_angle, last_radius) = (tau * rng.float(), 90.0 + 30.0 * rng.float())
  outline = List.filled_by(201, i => {
    share = F64(i) / 200.0
    Point.toward(first_angle + share * turns * tau).times(100.0 + share * (last_radius - 100.0))
  })

  var hydra = Hydra(body_from(outline))
  figure = Figure.at_rest(hydra)
  start = Point.toward(tau * rng.float()).times(80.0 * rng.float())
  end = Point.toward(tau * rng.float()).times(160.0 + 100.0 * rng.float())

  // A copy's room is measured by this too.
  expect start.is_inside(figure.body) and not end.is_inside(figure.body)
  expect anchor_at(figure, end, 16.0) is none
  _ = draw_neck(edit hydra, figure, evenly_along([start, end], 50), 16.0, :pizza)
  after = Figure.at_rest(hydra)
  expect after.heads().size == 1 and after.tip(0).distance(end) < 2.0
  expect after.line(0)[0].length() > 80.0
}

test "necks fork from a head, a joint or the middle of a neck" {
  var hydra = Hydra(square_body())
  draw(edit hydra, [(0, 0), (0, -200)])
  draw(edit hydra, [(5, -205), (-100, -300)])
  expect brackets_of(hydra.necks) == "(o)"
  draw(edit hydra, [(3, -198), (100, -300)])
  expect brackets_of(hydra.necks) == "(oo)"
  draw(edit hydra, [(4, -130), (150, -130)])
  expect brackets_of(hydra.necks) == "((oo)o)"
  expect has_head_near(hydra, -100, -300) and has_head_near(hydra, 100, -300)
  expect has_head_near(hydra, 150, -130)
}

test "a new joint in a bent and stretched copy moves none of its heads" {
  var hydra = Hydra(square_body())
  pose = Pose { root: Dot { x: 60 }, turn: 70, bend: 45, stretch: 200 }
  hydra.sprout([], Neck { ..kinked(:cake, [kinked(:hero, turn: -30)]), pose })
  figure = Figure.at_rest(hydra)
  (middle, head) = (dot_near(figure.line(0)[1]), dot_near(figure.tip(1)))
  draw(edit hydra, [(middle.x, middle.y), (150, -200)])
  expect brackets_of(hydra.necks) == "((o)o)"
  expect has_head_near(hydra, head.x, head.y) and has_head_near(hydra, 150, -200)
}

test "a fork partway up any neck leaves every old face where it was, with its opinion" (seed: u32) {
  var rng = random.new(seed)
  var battle = Battle { hydra: random_drawing(edit rng) }
  battle.slash(regrowing_heads(battle.hydra)[0], 3)
  before = Figure.at_rest(battle.hydra)
  for bone in 0..before.bones.size {
    line = before.line(bone)
    start = line[rng.between(1, line.size - 2)]

    // A face, a joint or the body may be in front of this neck.
    if anchor_at(before, start, 1.0) is not some(:along(_, _)) { continue }
    end = start.plus(Point.toward(6.0 * rng.float()).times(90.0))
    var hydra = copy battle.hydra
    route = draw_neck(edit hydra, before, evenly_along([start, end], 10), 1.0, :sushi)
    after = Figure.at_rest(hydra)
    added = after.find(route) else panic("the new head is there")
    expect after.tip(added).distance(end) < 2.0
    kept = after.heads().filter(i => i != added)
    expect kept.map(i => after.bones[i].lunch) == before.heads().map(i => before.bones[i].lunch)
    for rank, i in before.heads() { expect after.tip(kept[rank]).distance(before.tip(i)) < 2.0 }
  }
}

// A fork beside a joint leaves such a stub, and a slash in a crowd stretches its copies.
test "a stub of two dots that has been stretched can be forked all along its length" {
  for height in 80..=240 by 20 {
    var hydra = Hydra(square_body())
    pose = Pose { root: Dot { y: -60 }, stretch: 2000 }
    hydra.sprout([], Neck { stroke: [Dot {}, Dot { y: -11 }], lunch: :cake, pose })
    draw(edit hydra, [(0, -height), (150, -height)])
    expect brackets_of(hydra.necks) == "(oo)"
    expect has_head_near(hydra, 0, -280) and has_head_near(hydra, 150, -height)
  }
}

test "a neck that's drawn on from a face replaces that face" {
  var hydra = Hydra(square_body())
  hydra.sprout([], kinked(:cake))
  draw(edit hydra, [(0, -100), (0, -200)])
  figure = Figure.at_rest(hydra)
  expect figure.heads().map(i => figure.bones[i].lunch) == [:pizza]
}

test "a neck can be drawn toward the beast" {
  var hydra = Hydra(square_body())
  draw(edit hydra, [(0, -200), (0, 0)])
  expect has_head_near(hydra, 0, -200)
}

test "a stroke that's loose, tiny or all inside the body is refused" {
  var hydra = Hydra(square_body())
  expect draw(edit hydra, [(200, 0), (300, 0)]) fails Smudge.not_attached
  expect draw(edit hydra, [(0, -50), (0, -70)]) fails Smudge.too_short
  expect draw(edit hydra, [(-40, 0), (40, 0)]) fails Smudge.too_short
  expect hydra.necks.is_empty()
}

test "a neck has at most 24 joints" {
  var hydra = Hydra(square_body())
  for i in 1..=24 { draw(edit hydra, [(60 * i, 0), (60 * i + 60, 0)]) }
  expect draw(edit hydra, [(1500, 0), (1560, 0)]) fails Refusal.too_many_joints
  expect draw(edit hydra, [(90, 0), (90, -90)]) fails Refusal.too_many_joints
  expect Figure.at_rest(hydra).bones.map(bone => bone.route.size).max() == 24
}

test "no scribble breaks the pen" (scribbles: [[(i8, i8)]]) {
  var hydra = Hydra(square_body())
  for scribble in scribbles {
    trail = scribble.map(((x, y)) => Point(F64(x), F64(y)))
    figure = Figure.at_rest(hydra)
    _ = body_from(trail) catch _ { square_body() }
    _ = draw_neck(edit hydra, figure, trail, 16.0, :sushi) catch Smudge(_) {
      expect Figure.at_rest(hydra) == figure
      continue
    }

    expect Figure.at_rest(hydra).bones.size > figure.bones.size
  }
}

// The save may have been edited by hand. Its necks are put on top of a chain, to reach any depth.
test "any save that opens takes a neck from its body" (parts: Parts, chain: u8) {
  var necks = copy parts.necks
  for _ in 0..chain % 32 { necks = [kinked(:cake, necks)] }
  var hydra = Hydra.from_stand_in(Parts { ..parts, necks }) else return
  figure = Figure.at_rest(hydra)
  start = figure.body.max_by(point => point.x) else panic("a body has an outline")

  // A face or a neck may be in front of the body.
  if anchor_at(figure, start, 1.0) != Anchor.body { return }
  trail = evenly_along([start, start.plus(Point(200.0, 0.0))], 50)
  _ = draw_neck(edit hydra, figure, trail, 1.0, :sushi) catch :paper_is_full { List<Int>() }
  added = if figure.bones.size < 500 { "o" } else { "" }
  expect brackets_of(hydra.necks) == brackets_of(necks) + added
}
