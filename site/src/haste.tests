// Buttons that are pressed twice in a row.
import random
import test_tabs { BrowserTab, css, wait }
import ./bestiary_helpers { add_beast, cards_shown, on_card, open_bestiary, shows_cards }
import ./bracket_helpers { square_body }
import ./geometry { Point }
import ./hydra { Hydra }
import ./neck { Dot, Neck }
import ./page_helpers {
  click_here, count_heads, head_place, in_top_layer, name_beast, news, open_beast_of_45_heads,
  open_page_with, open_phone, paper, point_in_window, point_to, saved, settle, store_beast,
  tap_head,
}

with test_tabs

fn middle_of(tab: BrowserTab, target: Str) -> Point {
  box = tab.bounding_box(target)
  Point(box.x + box.width / 2.0, box.y + box.height / 2.0)
}

fn tap_at(tab: BrowserTab, place: Point) {
  (layer, at) = in_top_layer(tab, place)
  tab.finger_down(layer, at.x, at.y)
  tab.finger_up()
}

test "two taps on Let it go leave the card, and a yes after reading the question removes it" {
  set_time_limit(120s)
  (width, height) = each((390, 664), (360, 640))
  gaps = each([500ms].list(), [999ms], [400ms, 950ms])
  tab = open_phone(width, height)
  add_beast(tab)
  open_bestiary(tab)
  place = middle_of(tab, on_card(1, "Let it go"))
  tap_at(tab, place)
  for gap in gaps {
    wait(gap)
    tap_at(tab, place)
  }

  wait(1s)
  tab.reload()
  open_bestiary(tab)
  expect cards_shown(tab).size == 1
  tab.tap("Let it go")
  wait(2s)
  tab.tap("Yes, let it go")
  expect shows_cards(tab, [])
}

test "a double click on Keep it leaves the beast and Redo, and a later click on a face works" {
  set_time_limit(300s)
  (tool, place) = each(("Sword", Point(530.0, 448.0)), ("Pen", Point(557.0, 449.0)))
  tab = open_beast_of_45_heads()
  tab.set_frame_rate(4)
  name_beast(tab, "Otto")
  tap_head(tab, 0)
  slashed = saved(tab)
  for button in ["Undo", tool] { tab.click(button) }
  settle()
  kept = saved(tab)
  for gap in [50ms, 150ms, 300ms] {
    tab.click("Surprise me")
    point_in_window(tab, place)
    click_here(tab)
    wait(gap)
    click_here(tab)
    expect tab.count(css("dialog")) == 0 and saved(tab) == kept
    expect tab.texts(css("#heads, #slashes")) == ["45", "18"]
  }

  tab.press("ctrl+shift+z")
  expect saved(tab) == slashed
  tab.press("ctrl+z")
  wait(2s)
  click_here(tab)
  expect saved(tab) != kept
}

// Its faces cover the middle of the paper, so that there's one behind most buttons of a dialog.
fn wall_of_faces() -> Hydra {
  var hydra = Hydra(square_body())
  for i in 0..100 {
    tip = Dot { x: i % 10 * 54 - 243, y: i / 10 * 54 - 400 }
    hydra.sprout([], Neck { stroke: [Dot {}, tip], lunch: :cake })
  }

  hydra
}

fn all_that_a_press_could_change(tab: BrowserTab) -> (Text?, List<Text>) {
  (saved(tab), tab.texts(css("dialog h2, dialog h3, .notice, [aria-pressed=true], button:focus")))
}

// Each of these opens, closes or rearranges a dialog. In this order, each is there to be pressed.
const tour: List<Text> = [
  "Surprise me", "Keep it", "Make a poster", "Close", "How it works", "Got it", "Bestiary",
  "Let it go", "No, keep it", "Open", "Keep it", "Open", "Replace it", "Bestiary", "Open",
  "Bestiary", "Let it go", "Yes, let it go", "Close", "Draw your own", "Add it and replace",
]

test "at any size, a second press within a second does nothing to what the first put there" {
  set_time_limit(600s)
  (width, height) = each((320, 568), (390, 664), (740, 400), (1280, 800))
  var rng = random.new(width)
  tab = open_phone(width, height)
  tab.set_reduced_motion(true)
  store_beast(tab, wall_of_faces())
  name_beast(tab, "Ida")
  wait(2s)
  add_beast(tab)
  wait(2s)
  name_beast(tab, "Otto")
  for label in tour {
    wait(1.5s)
    button = in_top_dialog(tab, label)
    tab.hover(button)
    place = middle_of(tab, button)
    is_finger = rng.chance(0.5)
    press_at(tab, place, is_finger)
    after_one = all_that_a_press_could_change(tab)

    // A third press is a second one too, however long it is since the first.
    for _ in 0..2 {
      wait(Duration.from_ms(rng.between(50, 990)))
      press_at(tab, place.plus(Point(F64(rng.between(-6, 6)), F64(rng.between(-6, 6)))), is_finger)
      expect (label, all_that_a_press_could_change(tab)) == (label, after_one)
    }
  }

  expect tab.attribute(paper(), "aria-label") == "Blank paper"
}

fn in_top_dialog(tab: BrowserTab, label: Str) -> Text {
  if tab.count(css("dialog.confirm")) > 0 { return css("dialog.confirm button", text: label) }
  if tab.count(css("dialog")) > 0 { css("dialog button", text: label) } else { label }
}

fn press_at(tab: BrowserTab, place: Point, is_finger: Bool) {
  if is_finger { return tap_at(tab, place) }
  point_in_window(tab, place)
  click_here(tab)
}

test "no slash is previewed where a click would be ignored, and a click elsewhere works at once" {
  tab = open_page_with(wall_of_faces())
  settle()
  tab.click("Surprise me")
  place = middle_of(tab, "Keep it")
  tab.click("Keep it")
  point_in_window(tab, place.plus(Point(150.0, 0.0)))
  expect news(tab).ends_with("will become 99.")
  point_in_window(tab, place)
  expect not news(tab).contains("will become")
  point_in_window(tab, place.plus(Point(150.0, 0.0)))
  click_here(tab)
  expect count_heads(tab) == 99
}

test "presses in a row all count, where the same thing is under the pointer each time" {
  tab = open_page_with(wall_of_faces())
  settle()
  for _ in 0..3 {
    point_to(tab, head_place(tab, 0))
    click_here(tab)
  }

  for button in ["Undo", "Undo", "Undo", "Redo", "1 copy", "2 copies", "3 copies"] {
    tab.click(button)
  }

  expect count_heads(tab) == 99 and tab.texts(css(".copies [aria-pressed=true]")) == ["3"]
}
