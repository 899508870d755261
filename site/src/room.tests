import random
import ./battle { Battle }
import ./bracket_helpers { kinked, square_body }
import ./random_beast_helpers { random_drawing, regrowing_heads }

// A trunk that leans and bends, so that its joint faces an odd way.
fn crooked_hydra() -> Hydra {
  var hydra = Hydra(square_body())
  pose = Pose { root: Dot { x: 40, y: -60 }, turn: 35, bend: 45 }
  hydra.sprout([], Neck { ..kinked(:cake, [kinked(:salad)]), pose })
  hydra
}

test "room is measured where a copy's heads will really be drawn, in every direction" {
  joint: List<Int> = if each(true, false) { [] } else { [0] }
  stump = kinked(:hero, [kinked(:pizza, turn: 80), kinked(:sushi, turn: -20)])
  shoot = shoot_of(stump, Figure.at_rest(crooked_hydra()), joint)
  var directions = Set<Int>()
  for pose in choices(shoot, 150, is_on_body: joint.is_empty()) {
    var hydra = crooked_hydra()
    hydra.sprout(joint, Neck { ..stump, pose })
    figure = Figure.at_rest(hydra)
    felt = feelers_of(shoot, pose).filter(feeler => feeler.radius() == head_radius)
    expect felt.map(feeler => dot_near(feeler.at)) == [3, 4].map(i => dot_near(figure.tip(i)))
    degrees = figure.tip(2).minus(figure.line(2)[0]).angle().to_degrees()
    directions.add((degrees / 10.0).round().to_int_clamped().floor_mod(36))
  }

  expect directions.size == 36
}

test "a long neck is in the way all along its length" {
  var hydra = Hydra(square_body())
  hydra.sprout([], Neck { stroke: [Dot {}, Dot { y: -1000 }], lunch: :cake })
  around = surroundings_of(Figure.at_rest(hydra), [])
  for height in 200..900 by 50 {
    face = Feeler { at: Point(40.0, -F64(height)), is_face: true }
    expect around.clearance(face).is_near(40.0 - 24.0 - 8.0, 1e-9)
  }
}

// How far down a joint's copies may go. One that's below the body is past the pond already.
fn lowest_open_paper(figure: Figure, joint: [Int]) -> F64 {
  bottom = Bounds.around(figure.body).bottom
  is_past = figure.find(joint) is some(bone) and figure.tip(bone).y > bottom
  if is_past { F64.infinity() } else { bottom }
}

// A plain measure of room, as the README words it. It draws the copy on the beast, and measures
// from the drawing to every face and every step of every line. It shares no code with `room`.
fn plain_room(beast: Hydra, joint: [Int], sprout: Neck) -> F64 {
  var grown = copy beast
  grown.sprout(joint, sprout)
  (before, after) = (Figure.at_rest(beast), Figure.at_rest(grown))
  new_bones =
    List.filled_by(after.bones.size, i => i).filter(i => before.find(after.bones[i].route) is none)

  var crown = List<(Point, F64)>()
  for i in new_bones {
    line = after.line(i)
    if i != new_bones[0] { crown.push((line[line.size / 2], 8.0)) }
    if after.bones[i].is_head {
      crown.push((after.tip(i), 24.0))
    } else if i != new_bones[0] {
      crown.push((after.tip(i), 8.0))
    }
  }

  samples = thinned(after.line(new_bones[0]), 3).map(at => (at, 8.0)) + thinned(crown, 24)
  lines = List.filled_by(before.bones.size, i => before.line(i)) + [before.body + [before.body[0]]]
  var crowding = 0.0
  for (at, radius) in samples {
    crowding += 1.0 / (24.0 + clear_paper(before, joint, lines, at, radius))
  }

  F64(samples.size) / crowding
}

// The last item of each of `parts` equal parts.
fn thinned<T: Copy>(items: [T], parts: Int) -> List<T> {
  if items.size <= parts { return items.list() }
  var kept = List<T>()
  for part in 1..=parts { kept.push(items[part * items.size / parts - 1]) }
  kept
}

fn clear_paper(figure: Figure, joint: [Int], lines: [List<Point>], at: Point, radius: F64) -> F64 {
  var gap = F64.infinity()
  for i in figure.heads() { gap = min(gap, at.distance(figure.tip(i)) - 24.0) }
  for line in lines {
    for i in 1..line.size {
      gap = min(gap, at.distance_to_line(line[i - 1], line[i]) - 8.0)
    }
  }

  if at.is_inside(figure.body) { gap = 0.0 }
  gap = max(gap - radius, -19.2)
  above_pond = lowest_open_paper(figure, joint) - at.y - radius
  if above_pond > 0.0 { min(gap, above_pond) } else { min(gap, 24.0) / 10.0 - 21.6 }
}

// A copy that a slash made, the beast as it was just before, and the poses that it was offered.
data Sprouting { beast: Hydra, joint: List<Int>, sprout: Neck, offered: List<Pose> }

// The copies from a slash at a random drawing.
fn sproutings(seed: u32) -> List<Sprouting> {
  var rng = random.new(seed)
  var battle = Battle { hydra: random_drawing(edit rng) }

  // The earlier slashes crowd the beast, and bend and stretch its necks.
  for _ in 0..rng.below(4) {
    var next = copy battle
    next.slash(rng.choice(regrowing_heads(battle.hydra)) else panic("there's one"), 2)
    if not regrowing_heads(next.hydra).is_empty() { battle = next }
  }

  head = rng.choice(regrowing_heads(battle.hydra)) else panic("there's one")
  (joint, copies) = (head[..head.size - 2], rng.between(1, 3))
  var beast = battle.hydra.slashed(head, [])
  battle.slash(head, copies)
  forks = find_forks(battle.hydra.necks, joint) else panic("the copies grew there")
  var found = List<Sprouting>()
  for sprout in forks.last_items(copies) {
    offered = offer_for(beast, joint, head[head.size - 2]).poses
    found.push(Sprouting { beast, joint, sprout, offered })
    beast.sprout(joint, sprout)
  }

  found
}

test "on any drawn beast, each copy has the most room that's on offer, by a plain measure" (
  seed: u32,
) {
  set_time_limit(300s)
  for case in sproutings(seed) {
    Sprouting { beast, joint, sprout, offered } = case
    trouble = faces_in_trouble(beast, joint, sprout)
    most = offered
        .map(pose => Neck { ..sprout, pose })
        .filter(rival => faces_in_trouble(beast, joint, rival) <= trouble)
        .map(rival => plain_room(beast, joint, rival))
        .max()
      else panic("its own pose was on offer")

    // The page keeps its scores in thousandths.
    expect plain_room(beast, joint, sprout) > most - 0.002
  }
}

// How many of a copy's faces are drawn on an older face, on the body or in the pond.
fn faces_in_trouble(beast: Hydra, joint: [Int], sprout: Neck) -> Int {
  var grown = copy beast
  grown.sprout(joint, sprout)
  (before, after) = (Figure.at_rest(beast), Figure.at_rest(grown))
  edges =
    List.filled_by(before.body.size, i => (before.body[i], before.body[(i + 1) % before.body.size]))
  after.heads().filter(i => before.find(after.bones[i].route) is none).count(i => {
    face = after.tip(i)
    before.heads().any(other => before.tip(other).distance(face) < 48.0)
      or face.is_inside(before.body)
      or edges.any(((from, to)) => face.distance_to_line(from, to) < 24.0)
      or face.y + 24.0 > lowest_open_paper(before, joint)
  })
}

test "on any drawn beast, a copy puts no more faces in trouble than it has to" (seed: u32) {
  set_time_limit(300s)
  for case in sproutings(seed) {
    Sprouting { beast, joint, sprout, offered } = case
    fewest = offered.map(pose => faces_in_trouble(beast, joint, Neck { ..sprout, pose })).min()
    expect faces_in_trouble(beast, joint, sprout) == fewest
  }
}

test "on any drawn beast, a copy is offered every 10°, straight and bent each way" (seed: u32) {
  var rng = random.new(seed)
  hydra = random_drawing(edit rng)
  head = rng.choice(regrowing_heads(hydra)) else panic("there's one")
  (joint, branch) = (head[..head.size - 2], head[head.size - 2])
  beast = hydra.slashed(head, [])
  forks = find_forks(beast.necks, joint) else panic("the branch is still there")
  var offered = Set<(Int, Int)>()
  for pose in offer_for(beast, joint, branch).poses {
    figure = Figure.at_rest(hydra.slashed(head, [pose]))
    line = figure.line(figure.find(joint.list() + [forks.size]) else panic("the copy is there"))
    degrees = line[line.size - 1].minus(line[0]).angle().to_degrees()
    tens = (degrees / 10.0).round()
    expect degrees.is_near(10.0 * tens, 0.501)
    offered.add((tens.to_int_clamped().floor_mod(36), pose.bend))

    // No copy floats free.
    if joint.is_empty() {
      expect line[0].is_inside(figure.body) and figure.body.any(dot => dot.distance(line[0]) < 9.0)
    } else {
      expect line[0] == figure.joint(joint).origin
    }
  }

  expect offered.size == 36 * 3 and offered.all(((_, bend)) => bend is -45 | 0 | 45)
}
