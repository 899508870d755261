import random
import ./hydra { Parts }
import ./neck { Dot, Neck }
import ./skeleton { head_radius }
import ./specimens { brackets_of, hydra_of, kinked, square_body }
import ./stock

// A trunk whose tip is at (0, -400), far above the pond, with these necks on it.
fn on_a_tall_trunk(take forks: List<Neck>) -> Battle {
  var hydra = Hydra(square_body())
  stroke = List.filled_by(18, i => Dot { y: -20 * i })
  hydra.sprout([], Neck { stroke, lunch: :cake, pose: Pose { root: Dot { y: -60 } }, forks })
  Battle { hydra }
}

fn heads_of(battle: Battle) -> List<Point> {
  figure = Figure.at_rest(battle.hydra)
  figure.heads().map(i => figure.tip(i))
}

test "a copy takes the one gap in a ring of necks" {
  for gap in [-120, -90, -30, 60, 90, 120] {
    turns = List.filled_by(11, i => i * 30 - 150).filter(turn => (turn - gap).abs() > 30)
    var ring = turns.map(turn => kinked(:salad, turn: turn))
    ring[0].forks.push(kinked(:pizza))
    var battle = on_a_tall_trunk(ring)
    battle.slash([0, 0, 0], 1)
    sprout = heads_of(battle).last() else panic("it has heads")
    degrees_from_up =
      sprout.minus(Point(0.0, -400.0)).turned(90.0.to_radians()).angle().to_degrees()
    expect (degrees_from_up - F64(gap)).abs() <= 20.0
  }
}

test "copies avoid each other, the body and the pond" {
  for brackets in ["(o)", "(oo)", "(ooo)o", "(oo)(oo)"] {
    var battle = Battle { hydra: hydra_of(brackets) }
    before = heads_of(battle).size - if brackets == "(o)" { 0 } else { 1 }
    battle.slash([0, 0], 3)
    heads = heads_of(battle)
    for i in before..heads.size {
      expect heads[..i].all(other => other.distance(heads[i]) > 2.0 * head_radius)
      expect heads[i].y < 60.0 and max(heads[i].x.abs(), heads[i].y.abs()) > 60.0 + head_radius
    }
  }
}

test "copies that sprout below the pond use the open paper there" {
  var hydra = Hydra(square_body())
  branch = kinked(:salad, [kinked(:pizza), kinked(:hero, turn: 40)])
  hydra.sprout([], Neck {
    ..kinked(:cake, [branch]),
    pose: Pose { root: Dot { y: 60 }, turn: 180 },
  })

  var battle = Battle { hydra }
  battle.slash([0, 0, 0], 3)
  heads = heads_of(battle)
  for i, head in heads {
    expect head.length() > 150.0 and heads[..i].all(other => other.distance(head) > 100.0)
  }
}

test "two slashes at the first beast put no face on another" {
  var battle = Battle { hydra: stock.hydra_from(1) }
  battle.slash([1, 1, 0], 2)
  battle.slash([1, 2], 2)
  heads = heads_of(battle)
  for i, head in heads {
    expect heads[..i].filter(other => other.distance(head) < 2.0 * head_radius) == []
  }
}

test "a copy bends round what's in its way" {
  var battle = on_a_tall_trunk([kinked(:salad, [kinked(:pizza), kinked(:hero, turn: 60)])])
  battle.slash([0, 0, 0], 3)
  expect battle.hydra.necks[0].forks.any(neck => neck.pose.bend != 0)
}

// The model works on the brackets as text, and knows nothing of routes or trees.
fn slashed_text(brackets: Str, which: Int, copies: Int) -> Text {
  at = List.filled_by(brackets.size, i => i).filter(i => brackets[i] == 'o')[which]
  rest = "{brackets[..at]}{brackets[at + 1..]}"
  start = bracket_round(rest, at - 1, -1) else return rest
  end = (bracket_round(rest, at, 1) else panic("brackets come in pairs")) + 1
  stump = rest[start..end].replace("()", "o")
  joint_end = bracket_round(rest, end, 1) else rest.size
  "{rest[..start]}{stump}{rest[end..joint_end]}{stump.repeat(copies)}{rest[joint_end..]}"
}

fn bracket_round(text: Str, from: Int, step: Int) -> Int? {
  var at = from, depth = 0
  while 0 <= at < text.size {
    depth += match text[at] {
      '(' => step
      ')' => -step
      else => 0
    }

    if depth < 0 { return at }
    at += step
  }

  none
}

// Makes the slashes on a hydra and on the model, and returns how many there was room for.
fn compare_with_model(slashes: [(u8, Copies)]) -> Int {
  var model = "((oo)o)o(((ooo)o(oo))o)", battle = Battle { hydra: hydra_of(model) }
  for (choice, copies) in slashes {
    figure = Figure.at_rest(battle.hydra)
    which = Int(choice) % figure.heads().size
    model = slashed_text(model, which, copies)
    head = figure.bones[figure.heads()[which]].route
    forecast = battle.heads_after_slash(head, copies)
    battle.slash(head, copies) catch :paper_is_full {
      expect model.bytes.count(symbol => symbol != ')') > 500
      break
    }

    expect brackets_of(battle.hydra.necks) == model
    expect forecast == model.bytes.count(symbol => symbol == 'o')
  }

  battle.slashes
}

test "any eight slashes match a model that edits text" (slashes: [(u8, Copies); 8]) {
  set_time_limit(120s)
  expect compare_with_model(slashes) >= 3
}

test "a slash is refused only once the model has outgrown the paper" {
  expect compare_with_model(List.filled_by(100, i => (u8.wrap(i * 7), Copies(3)))) < 100
}

test "an overgrown beast spreads out, so that most of its faces can be seen" {
  set_time_limit(120s)
  var battle = Battle { hydra: stock.hydra_from(1) }, rng = random.new(7)
  loop {
    figure = Figure.at_rest(battle.hydra)
    head = rng.choice(figure.heads()) else panic("it outgrows the paper first")
    battle.slash(figure.bones[head].route, 2) catch :paper_is_full { break }
  }

  heads = heads_of(battle)
  hidden = heads.count(head => heads.count(other => other.distance(head) < head_radius) > 1)
  expect heads.size > 200 and hidden < heads.size / 2
}

// The save may have been edited by hand, so every number in it is drawn from its whole range.
test "any save that opens can be slashed by the usual rules" (
  parts: Parts,
  slashes: u32,
  choice: u8,
  copies: Copies,
) {
  set_time_limit(120s)
  hydra = Hydra.from_stand_in(parts) else return
  var battle = Battle { hydra, slashes }
  figure = Figure.at_rest(battle.hydra)
  if figure.heads().is_empty() { return }
  which = Int(choice) % figure.heads().size
  model = slashed_text(brackets_of(parts.necks), which, copies)
  fits = model.bytes.count(symbol => symbol != ')') <= 500
  battle.slash(figure.bones[figure.heads()[which]].route, copies) catch :paper_is_full {}
  expect brackets_of(battle.hydra.necks) == if fits { model } else { brackets_of(parts.necks) }
  expect battle.slashes == min(Int(slashes) + if fits { 1 } else { 0 }, 4_294_967_295)
}

type Move = slash(choice: u8, copies: Copies) | change_mind(choice: u8) | draw | save_and_read

test "a doodle is its beast before the first slash, whatever happens next" (
  moves: [Move; 8],
  is_drawn: Bool,
) {
  set_time_limit(120s)
  var battle = Battle { hydra: hydra_of("(oo)o((o)o)ooooo"), is_drawn }
  var before_first_slash: Battle? = none
  for move in moves {
    figure = Figure.at_rest(battle.hydra)
    heads = figure.heads().map(i => figure.bones[i].route)
    match move {
      :slash(choice, copies) => {
        if before_first_slash is none { before_first_slash = battle }
        battle.slash(heads[Int(choice) % heads.size], copies) catch :paper_is_full {}
      }
      :change_mind(choice) =>
        _ = pen.change_mind(edit battle.hydra, heads[Int(choice) % heads.size])
      :draw => _ = battle.draw_neck(figure, [Point(0.0, 50.0), Point(0.0, 300.0)], 16.0, :cake)
      :save_and_read => battle = json.decode<Battle>(json.encode_deep(battle))
    }

    expect battle.doodle?.hydra == before_first_slash?.hydra
    expect battle.doodle?.is_drawn == before_first_slash?.is_drawn
  }
}

test "a first slash that's refused leaves no doodle" {
  var battle = Battle { hydra: hydra_of("(" + "o".repeat(499) + ")") }
  expect battle.slash([0, 0], 1) fails :paper_is_full
  expect battle.doodle is none
}

test "a beast that was slashed before doodles were kept never gets one" {
  var battle = Battle { hydra: hydra_of("(oo)o"), slashes: each(1, 3, u32.max_value()) }
  battle.slash([0, 0], 2)
  expect battle.doodle is none
}
