import test_tabs { BrowserTab, css, wait }
import ./page_helpers {
  count_heads, draw_body, is_asking, name_beast, names_on_poster, news, old_save_of_chain,
  open_page, open_save, paper, points, saved, settle, stroke, take_up, tap_head, tool_in_hand,
}

with test_tabs

fn asks_on(tab: BrowserTab, button: Str) -> Bool {
  tab.click(button)
  is_asking(tab)
}

fn draw_two_necks(tab: BrowserTab) {
  draw_body(tab)
  stroke(tab, points([(-20, 0), (-80, -200)]))
  stroke(tab, points([(20, 0), (80, -200)]))
}

test "a ready-made beast and blank paper are replaced at once" {
  tab = open_page()
  tap_head(tab, 3)
  expect not asks_on(tab, "Surprise me") and tab.texts(css("#slashes")) == ["0"]
  expect not asks_on(tab, "Draw your own") and count_heads(tab) == 0
  expect not asks_on(tab, "Surprise me") and count_heads(tab) > 0
}

test "slashes, changes of mind and refused strokes don't make a beast one's own, even after a reload" {
  tab = open_page()
  tap_head(tab, 3)
  take_up(tab, "Pen")
  tap_head(tab, 0)
  stroke(tab, points([(-30, 0), (30, 0)]))
  expect news(tab).starts_with("That's too short")
  tab.reload()
  expect not asks_on(tab, "Surprise me")
}

test "a drawing is kept unless the doodler says to replace it, and Undo takes that back" {
  tab = open_page()
  draw_two_necks(tab)
  drawing = saved(tab)
  tab.reload()
  expect asks_on(tab, "Surprise me") and tab.is_focused("Keep it")
  expect tab.has_text(css("dialog"), "gone for good after a reload")
  tab.press("enter")
  expect not is_asking(tab)
  tab.reload()
  expect count_heads(tab) == 2 and saved(tab) == drawing
  tab.click("Draw your own")
  tab.click("Replace it")
  expect tab.attribute(paper(), "aria-label") == "Blank paper"
  expect tool_in_hand(tab) == "Pen"
  tab.click("Undo")
  expect count_heads(tab) == 2 and saved(tab) == drawing and asks_on(tab, "Draw your own")
}

test "a neck makes a ready-made beast one's own, even once it's cut off, until it's undone" {
  tab = open_page()
  take_up(tab, "Pen")
  stroke(tab, points([(0, 30), (220, 30)]))
  take_up(tab, "Sword")
  tap_head(tab, 8)
  expect tab.texts(css("#heads, #slashes")) == ["8", "1"] and asks_on(tab, "Surprise me")
  tab.press("escape")
  for button in ["Undo", "Undo", "Redo"] { tab.click(button) }
  expect asks_on(tab, "Surprise me")
  tab.press("escape")
  tab.click("Undo")
  expect not asks_on(tab, "Surprise me")
}

test "a bare body, a name or an old save is asked about, even after a reload" {
  set_time_limit(120s)
  (kind, button) = (each("body", "name", "old save"), each("Draw your own", "Surprise me"))
  tab = if kind == "old save" { open_save(old_save_of_chain(1)) } else { open_page() }
  if kind == "body" { draw_body(tab) }
  if kind == "name" { name_beast(tab, "Otto") }
  tab.reload()
  expect names_on_poster(tab)[0] == if kind == "name" { "Otto" } else { "" }
  before = saved(tab)
  expect asks_on(tab, button) and saved(tab) == before
}

test "Keep it and Escape leave the beast, the tool, the view, Undo and Redo" {
  set_time_limit(120s)
  (button, tool) = each(("Draw your own", "Sword"), ("Surprise me", "Pen"))
  tab = open_page()
  draw_two_necks(tab)
  tab.click("Undo")
  take_up(tab, tool)
  tab.click("Zoom in")
  settle()
  (beast, view_box) = (saved(tab), tab.attribute(paper(), "viewBox"))
  expect asks_on(tab, button)

  // The shortcuts don't reach the page behind the question.
  for key in ["ctrl+z", "p", "s"] { tab.press(key) }
  if each(true, false) { tab.click("Keep it") } else { tab.press("escape") }
  settle()
  expect not is_asking(tab)
    and saved(tab) == beast
    and tab.attribute(paper(), "viewBox") == view_box
  expect tool_in_hand(tab) == tool
  expect tab.is_enabled("Undo")
  tab.click("Redo")
  expect count_heads(tab) == 2
}

test "Hercules stops for the question, so that it stays open" {
  tab = open_save(old_save_of_chain(3))
  tab.click("Unleash Hercules")
  tab.click("Surprise me")
  wait(3s)
  expect is_asking(tab) and tab.texts(css("#slashes")) == ["1"]
}

test "the question closes when another tab draws on the beast, and a yes isn't remembered" {
  (first, second) = (open_page(), open_page())
  draw_two_necks(second)
  expect asks_on(first, "Surprise me")
  stroke(second, points([(0, 30), (220, 30)]))
  expect not is_asking(first) and count_heads(first) == 3 and count_heads(second) == 3
  first.click("Surprise me")
  first.click("Replace it")
  first.click("Undo")
  expect count_heads(second) == 3 and asks_on(first, "Surprise me")
}

test "the question closes when another tab renames the beast, or answers first" {
  (first, second) = (open_page(), open_page())
  name_beast(second, "Trudy")
  expect asks_on(first, "Draw your own")
  name_beast(second, "Otto")
  expect not is_asking(first) and names_on_poster(first) == ["Otto", "Otto"]
  expect asks_on(first, "Draw your own") and asks_on(second, "Surprise me")
  second.click("Replace it")
  expect not is_asking(first)
    and count_heads(first) > 0
    and count_heads(first) == count_heads(second)
}
