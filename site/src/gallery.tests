import test_tabs { becomes_true, css }
import ./bestiary_helpers { add_beast, cards_shown, on_card, open_bestiary, press_on_card }
import ./page_helpers {
  count_heads, faces_in_inset, is_asking, name_beast, names_on_poster, open_page, open_phone, paper,
  points, saved, settle, stroke, take_up, tap_head, tool_in_hand,
}

with test_tabs

test "Open puts the very beast on the paper, in view and with the sword, until one Undo" {
  set_time_limit(120s)
  tab = open_page()
  tap_head(tab, 3)
  name_beast(tab, "Otto")
  add_beast(tab)
  (otto, whole) = (saved(tab), tab.attribute(paper(), "viewBox"))
  tab.click("Undo")
  name_beast(tab, "")
  for button in ["Pen", "Zoom in", "Zoom in"] { tab.click(button) }
  before = saved(tab)
  press_on_card(tab, 1, "Open")
  settle()
  expect tab.count(css("dialog")) == 0 and saved(tab) == otto
  expect tool_in_hand(tab) == "Sword" and tab.attribute(paper(), "viewBox") == whole
  tab.click("Undo")
  expect saved(tab) == before and tab.is_disabled("Undo")
}

test "a doodle opens as a new beast, which is one's own only if it was before its first slash" {
  set_time_limit(120s)
  is_drawn_first = each(true, false)
  tab = open_page()
  if not is_drawn_first { tap_head(tab, 3) }
  take_up(tab, "Pen")
  stroke(tab, points([(0, 30), (220, 30)]))
  take_up(tab, "Sword")
  tap_head(tab, 0)
  name_beast(tab, "Otto")
  add_beast(tab)
  press_on_card(tab, 1, "Open its doodle")
  expect count_heads(tab) == if is_drawn_first { 9 } else { 8 }
  expect tool_in_hand(tab) == "Pen" and tab.texts(css("#slashes")) == ["0"]
  expect names_on_poster(tab)[0] == "" and faces_in_inset(tab) is none
  settle()
  tap_head(tab, 0)
  tab.click("Surprise me")
  expect is_asking(tab) == is_drawn_first
}

test "a beast can be added and opened with the keyboard alone" {
  tab = open_page()
  tab.press_in("Bestiary", "enter")
  expect tab.is_focused("Add this beast")
  tab.press("enter")
  expect becomes_true(30s, () => cards_shown(tab).size == 1)
  tab.press("escape")
  tab.press_in("Surprise me", "enter")
  tab.press_in("Bestiary", "enter")
  for _ in 0..2 { tab.press("tab") }
  expect tab.is_focused(on_card(1, "Open")) and not tab.is_visible("Open its doodle")
  tab.press("enter")
  expect count_heads(tab) == 8 and tab.is_focused("Bestiary")
}

test "the bestiary and its questions fit a phone, even with a long name" {
  tab = open_phone(360, 740)
  tab.click("Unleash Hercules")
  name_beast(tab, "W".repeat(40))
  add_beast(tab)

  // Make a poster is right behind Close, so an instant press would count as a second one.
  settle()
  name_beast(tab, "Otto")
  open_bestiary(tab)
  for button in ["Let it go", "Open its doodle"] {
    tab.tap(on_card(1, button))
    expect tab.count(css("dialog")) == 2
    expect not tab.overflows_horizontally(css("dialog, .shelf, .specimen"))
    expect tab.bounding_boxes(css("dialog")).all(box => box.x >= 0.0 and box.x + box.width <= 360.0)
    tab.press("escape")
  }
}
