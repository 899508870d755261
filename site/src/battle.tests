import ./bracket_helpers { brackets_of, hydra_of, kinked, square_body }
import ./hydra { Parts }
import ./neck { Dot, Neck }
import ./random_beast_helpers { overgrown }
import ./skeleton { head_radius }
import ./stock

// A trunk whose tip is at (0, -400), far above the pond, with these necks on it.
fn on_a_tall_trunk(take forks: List<Neck>) -> Battle {
  var hydra = Hydra(square_body())
  stroke = List.filled_by(18, i => Dot { y: -20 * i })
  hydra.sprout([], Neck { stroke, lunch: :cake, pose: Pose { root: Dot { y: -60 } }, forks })
  Battle { hydra }
}

fn heads_of(battle: Battle) -> List<Point> {
  figure = Figure.at_rest(battle.hydra)
  figure.heads().map(i => figure.tip(i))
}

test "a copy takes the one gap in a ring of necks" {
  for gap in [-120, -90, -30, 60, 90, 120] {
    turns = List.filled_by(11, i => i * 30 - 150).filter(turn => (turn - gap).abs() > 30)
    var ring = turns.map(turn => kinked(:salad, turn: turn))
    ring[0].forks.push(kinked(:pizza))
    var battle = on_a_tall_trunk(ring)
    battle.slash([0, 0, 0], 1)
    sprout = heads_of(battle).last() else panic("it has heads")
    degrees_from_up =
      sprout.minus(Point(0.0, -400.0)).turned(90.0.to_radians()).angle().to_degrees()
    expect (degrees_from_up - F64(gap)).abs() <= 20.0
  }
}

test "copies avoid each other, the body and the pond" {
  for brackets in ["(o)", "(oo)", "(ooo)o", "(oo)(oo)"] {
    var battle = Battle { hydra: hydra_of(brackets) }
    before = heads_of(battle).size - if brackets == "(o)" { 0 } else { 1 }
    battle.slash([0, 0], 3)
    heads = heads_of(battle)
    for i in before..heads.size {
      expect heads[..i].all(other => other.distance(heads[i]) > 2.0 * head_radius)
      expect heads[i].y < 60.0 and max(heads[i].x.abs(), heads[i].y.abs()) > 60.0 + head_radius
    }
  }
}

test "copies that sprout below the pond use the open paper there" {
  var hydra = Hydra(square_body())
  branch = kinked(:salad, [kinked(:pizza), kinked(:hero, turn: 40)])
  hydra.sprout([], Neck {
    ..kinked(:cake, [branch]),
    pose: Pose { root: Dot { y: 60 }, turn: 180 },
  })

  var battle = Battle { hydra }
  battle.slash([0, 0, 0], 3)
  heads = heads_of(battle)
  for i, head in heads {
    expect head.length() > 150.0 and heads[..i].all(other => other.distance(head) > 100.0)
  }
}

test "two slashes at the first beast put no face on another" {
  var battle = Battle { hydra: stock.hydra_from(1) }
  battle.slash([1, 1, 0], 2)
  battle.slash([1, 2], 2)
  heads = heads_of(battle)
  for i, head in heads {
    expect heads[..i].filter(other => other.distance(head) < 2.0 * head_radius) == []
  }
}

test "a copy bends round what's in its way" {
  var battle = on_a_tall_trunk([kinked(:salad, [kinked(:pizza), kinked(:hero, turn: 60)])])
  battle.slash([0, 0, 0], 3)
  expect battle.hydra.necks[0].forks.any(neck => neck.pose.bend != 0)
}

// The model works on the brackets as text, and knows nothing of routes or trees.
fn slashed_text(brackets: Str, which: Int, copies: Int) -> Text {
  at = List.filled_by(brackets.size, i => i).filter(i => brackets[i] == 'o')[which]
  rest = "{brackets[..at]}{brackets[at + 1..]}"
  start = bracket_round(rest, at - 1, -1) else return rest
  end = (bracket_round(rest, at, 1) else panic("brackets come in pairs")) + 1
  stump = rest[start..end].replace("()", "o")
  joint_end = bracket_round(rest, end, 1) else rest.size
  "{rest[..start]}{stump}{rest[end..joint_end]}{stump.repeat(copies)}{rest[joint_end..]}"
}

fn bracket_round(text: Str, from: Int, step: Int) -> Int? {
  var at = from, depth = 0
  while 0 <= at < text.size {
    depth += match text[at] {
      '(' => step
      ')' => -step
      else => 0
    }

    if depth < 0 { return at }
    at += step
  }

  none
}

// The model tries fewer and fewer copies, until the beast fits on the paper.
fn slashed_to_fit(brackets: Str, which: Int, copies: Int) -> Text {
  text = slashed_text(brackets, which, copies)
  fits = text.bytes.count(symbol => symbol != ')') <= 500
  if fits { text } else { slashed_to_fit(brackets, which, copies - 1) }
}

// Makes the slashes on a hydra and on the model, and returns how many were short of room.
fn compare_with_model(brackets: Str, slashes: [(u8, Copies)]) -> Int {
  var model = Text(brackets), battle = Battle { hydra: hydra_of(model) }, short = 0
  for (choice, copies) in slashes {
    figure = Figure.at_rest(battle.hydra)
    which = Int(choice) % figure.heads().size
    on_endless_paper = slashed_text(model, which, copies)
    model = slashed_to_fit(model, which, copies)
    if model != on_endless_paper { short += 1 }
    head = figure.bones[figure.heads()[which]].route
    forecast = battle.heads_after_slash(head, copies)
    battle.slash(head, copies)
    expect brackets_of(battle.hydra.necks) == model
    expect forecast == model.bytes.count(symbol => symbol == 'o')
  }

  expect battle.slashes == slashes.size
  short
}

const thicket = "((oo)o)o(((ooo)o(oo))o)"

test "any eight slashes match a model that edits text" (slashes: [(u8, Copies); 8]) {
  set_time_limit(120s)
  _ = compare_with_model(thicket, slashes)
}

test "slashes go on matching the model once the beast has reached the edge of the paper" {
  set_time_limit(120s)
  expect compare_with_model(thicket, List.filled_by(100, i => (u8.wrap(i * 7), Copies(3)))) > 10
}

test "any slash at a beast that nearly fills the paper matches the model" (
  spare: u8,
  choice: u8,
  copies: Copies,
) {
  set_time_limit(120s)

  // The thicket has 17 necks, and the first 11 heads.
  crowd = "o".repeat(483 - Int(spare) % 24)
  _ = compare_with_model("{thicket}{crowd}", [(choice % 11, copies)])
}

test "no copy is cut down to fit, even if that leaves some of the paper empty" {
  crowd = "o".repeat(493)
  var battle = Battle { hydra: hydra_of("(oo){crowd}") }
  battle.slash([0, 0], 3)
  expect brackets_of(battle.hydra.necks) == "(o){crowd}(o)(o)"
}

test "an overgrown beast spreads out, so that most of its faces can be seen" {
  set_time_limit(120s)
  heads = heads_of(overgrown())
  hidden = heads.count(head => heads.count(other => other.distance(head) < head_radius) > 1)
  expect heads.size > 200 and hidden < heads.size / 2
}

// The save may have been edited by hand, so every number in it is drawn from its whole range.
test "any save that opens can be slashed by the usual rules" (
  parts: Parts,
  slashes: u32,
  choice: u8,
  copies: Copies,
) {
  set_time_limit(120s)
  hydra = Hydra.from_stand_in(parts) else return
  var battle = Battle { hydra, slashes }
  figure = Figure.at_rest(battle.hydra)
  if figure.heads().is_empty() { return }
  which = Int(choice) % figure.heads().size
  model = slashed_to_fit(brackets_of(parts.necks), which, copies)
  battle.slash(figure.bones[figure.heads()[which]].route, copies)
  expect brackets_of(battle.hydra.necks) == model
  expect battle.slashes == min(Int(slashes) + 1, 4_294_967_295)
}

type Move = slash(choice: u8, copies: Copies) | change_mind(choice: u8) | draw | save_and_read

test "a doodle is its beast before the first slash, whatever happens next" (
  moves: [Move; 8],
  is_drawn: Bool,
) {
  set_time_limit(120s)
  var battle = Battle { hydra: hydra_of("(oo)o((o)o)ooooo"), is_drawn }
  var before_first_slash: Battle? = none
  for move in moves {
    figure = Figure.at_rest(battle.hydra)
    heads = figure.heads().map(i => figure.bones[i].route)
    match move {
      :slash(choice, copies) => {
        if before_first_slash is none { before_first_slash = battle }
        battle.slash(heads[Int(choice) % heads.size], copies)
      }
      :change_mind(choice) =>
        _ = pen.change_mind(edit battle.hydra, heads[Int(choice) % heads.size])
      :draw => _ = battle.draw_neck(figure, [Point(0.0, 50.0), Point(0.0, 300.0)], 16.0, :cake)
      :save_and_read => battle = json.decode<Battle>(json.encode_deep(battle))
    }

    expect battle.doodle?.hydra == before_first_slash?.hydra
    expect battle.doodle?.is_drawn == before_first_slash?.is_drawn
  }
}

test "a first slash at what isn't a head leaves no doodle, and one that's short of room keeps it" {
  hydra = hydra_of("(" + "o".repeat(499) + ")")
  var battle = Battle { hydra }
  expect battle.slash([0], 1) fails :no_such_neck
  expect battle.doodle is none
  battle.slash([0, 0], 1)
  expect battle.doodle?.hydra == hydra
}

test "a beast that was slashed before doodles were kept never gets one" {
  var battle = Battle { hydra: hydra_of("(oo)o"), slashes: each(1, 3, u32.max_value()) }
  battle.slash([0, 0], 2)
  expect battle.doodle is none
}
