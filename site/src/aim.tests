import json
import random
import test_tabs { BrowserTab, css, wait }
import ./battle { Battle }
import ./bracket_helpers { hydra_of }
import ./geometry { Point }
import ./named_beast { NamedBeast }
import ./page_helpers {
  click_here, count_heads, head_place, news, open_beast_of_45_heads, open_page, open_page_with,
  paper, point_in_window, point_to, saved, settle, store_beast, take_up, tap_head,
}
import ./skeleton { Figure }

with test_tabs

test "pointing at a head shows what will be copied, and that comes true" {
  tab = open_page()
  point_to(tab, head_place(tab, 3))
  expect news(tab)
    == "2 copies of the golden branch will sprout from the ringed joint. 8 heads will become 11."
  expect tab.count(css(".neck.golden")) == 3 and tab.count(css(".sprouting")) == 1
  expect tab.count(css(".head:nth-child(4) .scared")) == 1
  click_here(tab)
  expect count_heads(tab) == 11 and tab.count(css(".neck.golden")) == 6
  settle()
  expect tab.count(css(".neck.golden, .sprouting, .scared")) == 0
}

// How many heads the line under the paper says that a slash will leave, if it's previewing one.
fn heads_promised(tab: BrowserTab) -> Int? {
  (try news(tab).cut_text("will become ").1).replace(".", "").to_int()
}

test "a click keeps its preview's promise, though the crowd has moved under the pointer" {
  set_time_limit(120s)
  tab = open_beast_of_45_heads()
  point_in_window(tab, Point(285.0, 385.0))
  click_here(tab)
  expect count_heads(tab) == 125
  wait(100ms)
  point_in_window(tab, Point(206.0, 553.0))
  wait(3s)
  promised = heads_promised(tab)
  click_here(tab)
  expect count_heads(tab) == promised
}

test "a click cuts the previewed head, though its face has moved away from the pointer" {
  tab = open_page()
  point_in_window(tab, Point(458.0, 327.0))
  click_here(tab)
  expect count_heads(tab) == 15
  point_in_window(tab, Point(546.0, 209.0))
  wait(3s)
  expect heads_promised(tab) == 18
  click_here(tab)
  expect tab.texts(css("#heads, #slashes")) == ["18", "2"]
}

test "a preview outlasts a nudge of 2 pixels but not of 3, and a click then cuts nothing" {
  set_time_limit(120s)
  tab = open_page()
  point_in_window(tab, Point(458.0, 327.0))
  click_here(tab)
  point_in_window(tab, Point(546.0, 209.0))
  wait(3s)
  expect news(tab).ends_with("15 heads will become 18.")
  point_in_window(tab, Point(548.0, 209.0))
  expect news(tab).ends_with("15 heads will become 18.")
  point_in_window(tab, Point(549.0, 209.0))
  expect heads_promised(tab) is none
  click_here(tab)
  expect tab.texts(css("#heads, #slashes")) == ["15", "1"]
}

fn saved_battle(tab: BrowserTab) -> Battle {
  json.decode<NamedBeast>(saved(tab) else "").battle else panic("the paper isn't blank")
}

// The route of the head that looks scared.
fn previewed_head(tab: BrowserTab, battle: Battle) -> List<Int>? {
  figure = Figure.at_rest(battle.hydra)
  for number, bone in figure.heads() {
    if tab.count(css("#paper .head:nth-child({number + 1}) .scared")) == 1 {
      return figure.bones[bone].route
    }
  }

  none
}

test "whenever a slash is previewed for the pointer, a click there makes that very slash" {
  set_time_limit(300s)
  var rng = random.new(each(0..4)), previews = 0
  tab = open_page()
  tab.set_frame_rate(10)
  tap_head(tab, 3)
  for _ in 0..6 {
    // The beast and the view may move before the press, and while the button is down.
    wait(Duration.from_ms(rng.below(300)))
    face = tab.bounding_boxes(css("#paper .head"))[rng.below(count_heads(tab))]
    place = Point(face.x + face.width * rng.float(), face.y + face.height / 2.0)
    point_in_window(tab, place)
    wait(Duration.from_ms(rng.below(2000)))
    var battle = saved_battle(tab)
    route = previewed_head(tab, battle) else continue
    promised = heads_promised(tab)

    // A hand that's at rest can still nudge the mouse as it presses.
    if rng.chance(0.5) {
      point_in_window(tab, place.plus(Point(F64(rng.between(-1, 1)), 0.0)))
    }

    tab.pointer_down()
    wait(Duration.from_ms(rng.below(400)))
    tab.pointer_up()
    battle.slash(route, 2)
    expect count_heads(tab) == promised and saved_battle(tab) == battle
    previews += 1
  }

  expect previews > 0
}

test "a preview is no promise to a tap elsewhere, nor to any click if the keyboard made it" {
  tab = open_page()
  if each(true, false) {
    point_to(tab, head_place(tab, 3))
  } else {
    point_to(tab, Point(0.0, 0.0))
    tab.press_in(paper(), "right")
    click_here(tab)
    tab.press("right")
  }

  expect heads_promised(tab) is some(9 | 11)
  on_body = head_place(tab, 7)
  tab.finger_down(paper(), on_body.x, on_body.y)
  tab.finger_up()
  expect tab.texts(css("#heads, #slashes")) == ["7", "1"]
}

test "a click cuts nothing if another tab changes the previewed beast while the button is down" {
  tab = open_page_with(hydra_of("ooo"))
  settle()
  point_to(tab, head_place(tab, 0))
  tab.pointer_down()
  store_beast(tab, hydra_of("oooo"))
  tab.pointer_up()
  expect tab.texts(css("#heads, #slashes")) == ["4", "0"]
}

test "nothing is marked for a head on the body, or once the pointer moves off" {
  tab = open_page()
  point_to(tab, head_place(tab, 7))
  expect news(tab)
    == "This head is right on the body, so nothing will grow back. 8 heads will become 7."
  expect tab.count(css(".neck.golden, .sprouting")) == 0 and tab.count(css(".scared")) == 1
  point_to(tab, Point(0.0, 0.0))
  expect tab.count(css(".scared")) == 0
}

test "the beast can be fought with the keyboard" {
  tab = open_page()
  tab.press_in(paper(), "enter")
  expect count_heads(tab) == 8
  tab.press("left")
  expect news(tab).starts_with("This head is right on the body")
  tab.press("right")
  expect news(tab)
    == "2 copies of the golden branch will sprout from the body. 8 heads will become 9."
  tab.press("enter")
  tab.press("enter")
  expect tab.texts(css("#heads, #slashes")) == ["9", "1"]
}

test "the up and down arrows pick heads too, and Space cuts one, but Ctrl and Enter don't" {
  tab = open_page()
  tab.press_in(paper(), "up")
  expect news(tab)
    == "This head is right on the body, so nothing will grow back. 8 heads will become 7."
  tab.press("down")
  expect news(tab).ends_with("8 heads will become 9.")
  tab.press("ctrl+enter")
  expect tab.texts(css("#heads, #slashes")) == ["8", "0"]
  tab.press("space")
  expect tab.texts(css("#votes, #heads, #slashes")) == ["9", "9", "1"]
}

test "Enter doesn't cut some other head, once another tab has cut the one that was picked" {
  var hydra = hydra_of("ooo")
  tab = open_page_with(hydra)
  settle()
  tab.press_in(paper(), "right")
  expect tab.count(css(".head:nth-child(1) .scared")) == 1
  hydra.slash([0], [])
  store_beast(tab, hydra)
  tab.press("enter")
  expect count_heads(tab) == 2
}

fn dish_aimed_at(tab: BrowserTab) -> Text? {
  aimed = css(".head:has(.scared)")
  if tab.count(aimed) == 0 { none } else { tab.attribute(aimed, "data-lunch") }
}

test "whoever else cuts the beast, the aim never passes to another head" {
  set_time_limit(120s)
  (picked, is_hercules) = (each(0..5), each(true, false))

  // Each of these wants a different dish.
  var hydra = hydra_of("ooooo")
  tab = open_page_with(hydra)
  settle()
  if is_hercules { tab.click("Unleash Hercules") }
  point_to(tab, head_place(tab, picked % count_heads(tab)))
  dish = dish_aimed_at(tab) else panic("the pointer is on a face")
  for _ in 0..4 {
    hydra.slash([hydra.necks.size / 2], [])
    if is_hercules { wait(550ms) } else { store_beast(tab, hydra) }
    expect (dish_aimed_at(tab) else dish) == dish
  }
}

test "with the pen, Enter goes on changing the same head's mind" {
  tab = open_page_with(hydra_of("o"))
  tab.click("Pen")
  tab.press_in(paper(), "right")
  tab.press("enter")
  tab.press("enter")
  expect news(tab) == "On second thought: Salad."
}

fn is_aimed_face_in_sight(tab: BrowserTab) -> Bool {
  (face, sheet) = (tab.bounding_box(css(".scared")), tab.bounding_box(paper()))
  sheet.x <= face.x <= sheet.x + sheet.width - face.width
    and sheet.y <= face.y <= sheet.y + sheet.height - face.height
}

test "after zooming in, the head that an arrow key picks can be seen" {
  tab = open_page()
  tab.press_in("Zoom in", "enter")
  tab.press("enter")
  tab.press_in(paper(), "right")
  settle()
  expect is_aimed_face_in_sight(tab)
}

test "at any zoom, the arrow keys show every head in turn, and leave the zoom as it was" {
  set_time_limit(120s)
  (zooms, key) = (each(0, 1, 3), each("left", "down"))
  tab = open_page()
  for _ in 0..zooms { tab.click("Zoom in") }
  settle()
  width = tab.bounding_box(css("#paper .body")).width
  for _ in 0..count_heads(tab) {
    tab.press_in(paper(), key)
    wait(2s)
    expect is_aimed_face_in_sight(tab)
  }

  expect tab.bounding_box(css("#paper .body")).width.is_near(width, 1.0)
}

test "the pen shows where a neck would be joined on" {
  tab = open_page()
  take_up(tab, "Pen")
  face = head_place(tab, 7)
  point_to(tab, face.plus(Point(10.0, 10.0)))
  expect tab.attribute(css(".nib"), "cx").map(x => (x.to_float() else 0.0).round())
    == face.x.round()
  point_to(tab, Point(250.0, -400.0))
  expect tab.count(css(".nib")) == 0
}
