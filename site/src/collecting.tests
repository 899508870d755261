// Whole visits, from the first stroke to a full bestiary.
import test_tabs { BrowserTab, becomes_true, css }
import ./battle { Battle, Doodle }
import ./bestiary_helpers {
  add_and_replace, add_beast, cards_shown, on_card, open_bestiary, press_add, press_on_card,
  shows_cards,
}
import ./bracket_helpers { hydra_of, square_body }
import ./hydra { Hydra }
import ./lunch { Lunch }
import ./named_beast { NamedBeast }
import ./neck { Dot, Neck, Pose }
import ./page_helpers {
  count_heads, draw_body, draw_forked_beast, faces_in_inset, head_place, is_asking, name_beast,
  names_on_poster, old_save_of_chain, open_page, open_save, paper, points, saved, settle,
  store_beast, store_save, stroke, take_up, tap_head, tool_in_hand,
}

with test_tabs

const trudy = "Trudy: 3 heads, 1 slash"
const trudy_ii = "Trudy II: 5 heads, 2 slashes"

fn figures(tab: BrowserTab) -> Text { tab.texts(css("#heads, #votes, #slashes")).join(" ") }

fn look_at_cards(tab: BrowserTab) -> List<Text> {
  open_bestiary(tab)
  shown = cards_shown(tab)
  tab.click("Close")
  shown
}

// Whether the question came, once it has or the bestiary has closed.
fn asks_to_open(tab: BrowserTab, number: Int, button: Str = "Open") -> Bool {
  press_on_card(tab, number, button)
  expect becomes_true(30s, () => tab.count(css("dialog")) != 1)
  is_asking(tab)
}

test "Trudy is drawn, collected, brought back, let go and grown again from her doodle" {
  set_time_limit(600s)
  tab = open_page()
  expect look_at_cards(tab) == []
  draw_forked_beast(tab)
  doodle = saved(tab)
  take_up(tab, "Sword")
  tap_head(tab, 1)
  name_beast(tab, "Trudy")
  (as_added, places) = (saved(tab), [0, 1, 2].map(head => head_place(tab, head)))
  add_beast(tab)
  open_bestiary(tab)
  expect press_add(tab) == "This beast is already in the bestiary." and cards_shown(tab) == [trudy]
  tab.click("Close")
  tab.click("Undo")
  expect count_heads(tab) == 2 and faces_in_inset(tab) is none and look_at_cards(tab) == [trudy]
  tab.click("Redo")
  expect count_heads(tab) == 3 and faces_in_inset(tab) == 2

  // She grows, and is added on the way to a ready-made beast.
  settle()
  tap_head(tab, 0)
  name_beast(tab, "Trudy II")
  expect look_at_cards(tab) == [trudy]
  tab.click("Surprise me")
  expect add_and_replace(tab) == ""
  tab.reload()
  tab.set_frame_rate(4)
  expect (saved(tab) else "").contains(`"is_drawn":false`)
    and look_at_cards(tab) == [trudy_ii, trudy]

  // She comes back as she was.
  expect not asks_to_open(tab, 2)
  settle()
  expect figures(tab) == "3 3 1" and saved(tab) == as_added
  for head, place in places { expect head_place(tab, head).distance(place) < 1.0 }
  for button in ["Make a poster", "Save as SVG", "Save as PNG"] { tab.click(button) }
  expect becomes_true(120s, () => tab.downloads().size == 2)
  tab.click("Close")
  expect tab.downloads().map(file => file.name) == ["Trudy.svg", "Trudy.png"]
  svg = tab.downloads()[0].text()
  expect svg.contains(">Trudy<") and svg.contains(">3 heads, after 1 slash<")
  expect (svg.cut_text(`class="inset"`).1 else "").split_text("data-lunch=").list().size == 2 + 1
  expect not asks_to_open(tab, 1) and figures(tab) == "5 5 2"
  tab.click("Undo")
  expect saved(tab) == as_added
  take_up(tab, "Pen")
  tap_head(tab, 0)
  talked_round = saved(tab)
  expect asks_to_open(tab, 1)
  tab.press("escape")
  expect not is_asking(tab) and cards_shown(tab) == [trudy_ii, trudy]
  tab.click("Close")
  expect saved(tab) == talked_round and tool_in_hand(tab) == "Pen"
  tab.click("Undo")

  // Her card goes, so she's asked about again.
  press_on_card(tab, 2, "Let it go")
  expect tab.is_visible("Let Trudy go?")
  tab.press("enter")
  expect cards_shown(tab) == [trudy_ii, trudy]
  tab.click(on_card(2, "Let it go"))
  tab.click("Yes, let it go")
  expect shows_cards(tab, [trudy_ii]) and saved(tab) == as_added
  tab.click("Close")
  expect asks_to_open(tab, 1)
  tab.click("Replace it")

  // A later neck leaves the doodle as it was.
  take_up(tab, "Pen")
  stroke(tab, points([(0, 30), (220, 60)]))
  add_beast(tab)
  expect look_at_cards(tab) == ["Trudy II: 6 heads, 2 slashes", trudy_ii]
  expect not asks_to_open(tab, 1, button: "Open its doodle")
  expect saved(tab) == doodle and tool_in_hand(tab) == "Pen" and figures(tab) == "2 2 0"
  expect names_on_poster(tab)[0] == "" and faces_in_inset(tab) is none
  tab.click("Surprise me")
  expect becomes_true(30s, () => saved(tab) != doodle) and not is_asking(tab)
  tab.click("Undo")

  // A first slash that's undone is forgotten, and the next one makes a new doodle.
  take_up(tab, "Pen")
  stroke(tab, points([(0, 30), (220, 30)]))
  take_up(tab, "Sword")
  tap_head(tab, 2)
  expect count_heads(tab) == 2 and faces_in_inset(tab) == 3
  tab.click("Undo")
  take_up(tab, "Pen")
  stroke(tab, points([(0, 30), (-220, 30)]))
  take_up(tab, "Sword")
  tap_head(tab, 3)
  expect figures(tab) == "3 3 1" and faces_in_inset(tab) == 4
}

// It has 500 necks, in 25 chains of 20.
fn full_hydra(turn: Int, dots: Int) -> Hydra {
  line = List.filled_by(dots, i => Dot { x: 10 + i % 7, y: -11 * i })
  var hydra = Hydra(square_body())
  for trunk in 0..25 {
    var neck = Neck { stroke: line, lunch: Lunch.all[trunk % 6] }
    for _ in 1..20 { neck = Neck { stroke: line, lunch: :cake, forks: [neck] } }
    hydra.sprout([], Neck { ..neck, pose: Pose { turn: turn + 6 * trunk - 85 } })
  }

  hydra
}

// Together they take about 9 MB, which is more than a browser's localStorage would hold.
test "24 beasts of 500 necks are kept, and then adding is refused and the drawing stays" {
  set_time_limit(600s)
  tab = open_page()

  // This moves the test to Chromium at once. The simulated browser takes minutes over so much.
  tab.point_at(paper(), 0.0, 0.0)
  doodle = Frozen.of(Doodle { hydra: full_hydra(0, 40), is_drawn: true })
  saves = List.filled_by(24, i => {
    NamedBeast {
      battle: Battle { hydra: full_hydra(i, 3), slashes: 1, doodle },
      name: "No. {i}",
    }.text()
  })

  open_bestiary(tab)
  for save in saves {
    store_save(tab, save)
    expect press_add(tab) == "The beast has been added."
  }

  tab.reload()
  tab.set_frame_rate(4)
  all_cards = List.filled_by(24, i => "No. {23 - i}: 25 heads, 1 slash")
  expect look_at_cards(tab) == all_cards
  for i, save in saves { expect not asks_to_open(tab, 24 - i) and saved(tab) == save }

  draw_body(tab)
  drawing = saved(tab)
  tab.click("Surprise me")
  expect add_and_replace(tab).starts_with("The bestiary is full")
  tab.click("Keep it")
  expect saved(tab) == drawing and look_at_cards(tab) == all_cards
  press_on_card(tab, 1, "Let it go")
  tab.click("Yes, let it go")
  expect becomes_true(30s, () => cards_shown(tab) == all_cards[1..])
  tab.click("Close")
  tab.set_storage_full(true)
  tab.click("Surprise me")
  expect add_and_replace(tab).starts_with("This browser couldn't store the beast.")
  tab.click("Keep it")
  expect saved(tab) == drawing and look_at_cards(tab) == all_cards[1..]
}

test "saves from before the bestiary can be collected, and only an unslashed one gets a doodle" {
  set_time_limit(120s)
  tab = open_save(`{"name":"Otto",` + old_save_of_chain(3, slashes: 3)[1..])
  settle()
  tap_head(tab, 0)
  add_beast(tab)
  open_bestiary(tab)
  expect cards_shown(tab) == ["Otto: 3 heads, 4 slashes"]
  expect tab.texts(css(".specimen button")) == ["Open", "Let it go"]
  tab.click("Close")
  expect faces_in_inset(tab) is none

  store_beast(tab, hydra_of("(oo)(ooo)ooo"))
  expect not (saved(tab) else "").contains("doodle")
  settle()
  tap_head(tab, 0)
  expect faces_in_inset(tab) == 8
  add_beast(tab)
  as_added = saved(tab)
  tab.click("Draw your own")
  tab.reload()
  expect not asks_to_open(tab, 1) and saved(tab) == as_added
}
