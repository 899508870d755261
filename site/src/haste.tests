// Buttons that are pressed twice in a row.
import test_tabs { BrowserTab, css, open_blank_tab, wait }
import ./collector { add_beast, cards_shown, on_card, open_bestiary, shows_cards }
import ./geometry { Point }
import ./player { in_top_layer }

with test_tabs

fn open_phone(width: Int, height: Int) -> BrowserTab {
  tab = open_blank_tab()
  tab.add_touch_screen()
  tab.resize(width, height)
  tab.visit("/")
  tab.set_frame_rate(4)
  tab
}

fn middle_of(tab: BrowserTab, target: Str) -> Point {
  box = tab.bounding_box(target)
  Point(box.x + box.width / 2.0, box.y + box.height / 2.0)
}

fn tap_at(tab: BrowserTab, place: Point) {
  (layer, at) = in_top_layer(tab, place)
  tab.finger_down(layer, at.x, at.y)
  tab.finger_up()
}

test "two taps on Let it go leave the card, and a yes after reading the question removes it" {
  (width, height) = each((390, 664), (360, 640))
  tab = open_phone(width, height)
  add_beast(tab)
  open_bestiary(tab)
  place = middle_of(tab, on_card(1, "Let it go"))
  tap_at(tab, place)
  wait(500ms)
  tap_at(tab, place)
  wait(1s)
  tab.reload()
  open_bestiary(tab)
  expect cards_shown(tab).size == 1
  tab.tap("Let it go")
  wait(2s)
  tab.tap("Yes, let it go")
  expect shows_cards(tab, [])
}
