// Buttons that are pressed twice in a row.
import test_tabs { BrowserTab, css, open_blank_tab, wait }
import ./collector { add_beast, cards_shown, on_card, open_bestiary, shows_cards }
import ./geometry { Point }
import ./player {
  click_here, in_top_layer, name_beast, open_beast_of_45_heads, point_in_window, settle, tap_head,
}

with test_tabs

fn open_phone(width: Int, height: Int) -> BrowserTab {
  tab = open_blank_tab()
  tab.add_touch_screen()
  tab.resize(width, height)
  tab.visit("/")
  tab.set_frame_rate(4)
  tab
}

fn middle_of(tab: BrowserTab, target: Str) -> Point {
  box = tab.bounding_box(target)
  Point(box.x + box.width / 2.0, box.y + box.height / 2.0)
}

fn tap_at(tab: BrowserTab, place: Point) {
  (layer, at) = in_top_layer(tab, place)
  tab.finger_down(layer, at.x, at.y)
  tab.finger_up()
}

test "two taps on Let it go leave the card, and a yes after reading the question removes it" {
  (width, height) = each((390, 664), (360, 640))
  tab = open_phone(width, height)
  add_beast(tab)
  open_bestiary(tab)
  place = middle_of(tab, on_card(1, "Let it go"))
  tap_at(tab, place)
  wait(500ms)
  tap_at(tab, place)
  wait(1s)
  tab.reload()
  open_bestiary(tab)
  expect cards_shown(tab).size == 1
  tab.tap("Let it go")
  wait(2s)
  tab.tap("Yes, let it go")
  expect shows_cards(tab, [])
}

fn saved(tab: BrowserTab) -> Text? { tab.stored(:local, "hydra-pen") }

test "a double click on Keep it leaves the beast and Redo, and a later click on a face works" {
  set_time_limit(300s)
  (tool, place) = each(("Sword", Point(530.0, 448.0)), ("Pen", Point(557.0, 449.0)))
  tab = open_beast_of_45_heads()
  tab.set_frame_rate(4)
  name_beast(tab, "Otto")
  tap_head(tab, 0)
  slashed = saved(tab)
  for button in ["Undo", tool] { tab.click(button) }
  settle()
  kept = saved(tab)
  for gap in [50ms, 150ms, 300ms] {
    tab.click("Surprise me")
    point_in_window(tab, place)
    click_here(tab)
    wait(gap)
    click_here(tab)
    expect tab.count(css("dialog")) == 0 and saved(tab) == kept
    expect tab.texts(css("#heads, #slashes")) == ["45", "18"]
  }

  tab.press("ctrl+shift+z")
  expect saved(tab) == slashed
  tab.press("ctrl+z")
  wait(2s)
  click_here(tab)
  expect saved(tab) != kept
}
