// When "Replace your beast?" is asked, and what comes of each answer.
import test_tabs { BrowserTab, becomes_true, css, wait }
import ./bestiary_helpers { add_and_replace, add_beast, cards_shown, open_bestiary, press_on_card }
import ./page_helpers {
  count_heads, draw_body, is_asking, name_beast, names_on_poster, news, old_save_of_chain,
  open_page, open_save, paper, points, saved, settle, store_save, stroke, take_up, tap_head,
  tool_in_hand,
}

with test_tabs

fn asks_on(tab: BrowserTab, button: Str) -> Bool {
  tab.click(button)
  is_asking(tab)
}

fn draw_two_necks(tab: BrowserTab) {
  draw_body(tab)
  stroke(tab, points([(-20, 0), (-80, -200)]))
  stroke(tab, points([(20, 0), (80, -200)]))
}

test "a ready-made beast and blank paper are replaced at once" {
  tab = open_page()
  tap_head(tab, 3)
  expect not asks_on(tab, "Surprise me") and tab.texts(css("#slashes")) == ["0"]
  expect not asks_on(tab, "Draw your own") and count_heads(tab) == 0
  expect not asks_on(tab, "Surprise me") and count_heads(tab) > 0
}

test "slashes, changes of mind and refused strokes don't make a beast one's own, even after a reload" {
  tab = open_page()
  tap_head(tab, 3)
  take_up(tab, "Pen")
  tap_head(tab, 0)
  stroke(tab, points([(-30, 0), (30, 0)]))
  expect news(tab).starts_with("That's too short")
  tab.reload()
  expect not asks_on(tab, "Surprise me")
}

test "a drawing is kept unless the doodler says to replace it, and Undo takes that back" {
  tab = open_page()
  draw_two_necks(tab)
  drawing = saved(tab)
  tab.reload()
  expect asks_on(tab, "Surprise me") and tab.is_focused("Keep it")
  expect tab.has_text(css("dialog"), "gone for good after a reload")
  tab.press("enter")
  expect not is_asking(tab)
  tab.reload()
  expect count_heads(tab) == 2 and saved(tab) == drawing
  tab.click("Draw your own")
  tab.click("Replace it")
  expect tab.attribute(paper(), "aria-label") == "Blank paper"
  expect tool_in_hand(tab) == "Pen"
  tab.click("Undo")
  expect count_heads(tab) == 2 and saved(tab) == drawing and asks_on(tab, "Draw your own")
}

test "a neck makes a ready-made beast one's own, even once it's cut off, until it's undone" {
  tab = open_page()
  take_up(tab, "Pen")
  stroke(tab, points([(0, 30), (220, 30)]))
  take_up(tab, "Sword")
  tap_head(tab, 8)
  expect tab.texts(css("#heads, #slashes")) == ["8", "1"] and asks_on(tab, "Surprise me")
  tab.press("escape")
  for button in ["Undo", "Undo", "Redo"] { tab.click(button) }
  expect asks_on(tab, "Surprise me")
  tab.press("escape")
  tab.click("Undo")
  expect not asks_on(tab, "Surprise me")
}

test "a bare body, a name or an old save is asked about, even after a reload" {
  set_time_limit(120s)
  (kind, button) = (each("body", "name", "old save"), each("Draw your own", "Surprise me"))
  tab = if kind == "old save" { open_save(old_save_of_chain(1)) } else { open_page() }
  if kind == "body" { draw_body(tab) }
  if kind == "name" { name_beast(tab, "Otto") }
  tab.reload()
  expect names_on_poster(tab)[0] == if kind == "name" { "Otto" } else { "" }
  before = saved(tab)
  expect asks_on(tab, button) and saved(tab) == before
}

test "Keep it and Escape leave the beast, the tool, the view, Undo and Redo" {
  set_time_limit(120s)
  (button, tool) = each(("Draw your own", "Sword"), ("Surprise me", "Pen"))
  tab = open_page()
  draw_two_necks(tab)
  tab.click("Undo")
  take_up(tab, tool)
  tab.click("Zoom in")
  settle()
  (beast, view_box) = (saved(tab), tab.attribute(paper(), "viewBox"))
  expect asks_on(tab, button)

  // The shortcuts don't reach the page behind the question.
  for key in ["ctrl+z", "p", "s"] { tab.press(key) }
  if each(true, false) { tab.click("Keep it") } else { tab.press("escape") }
  settle()
  expect not is_asking(tab)
    and saved(tab) == beast
    and tab.attribute(paper(), "viewBox") == view_box
  expect tool_in_hand(tab) == tool
  expect tab.is_enabled("Undo")
  tab.click("Redo")
  expect count_heads(tab) == 2
}

test "Hercules stops for the question, so that it stays open" {
  tab = open_save(old_save_of_chain(3))
  tab.click("Unleash Hercules")
  tab.click("Surprise me")
  wait(3s)
  expect is_asking(tab) and tab.texts(css("#slashes")) == ["1"]
}

test "the question closes when another tab draws on the beast, and a yes isn't remembered" {
  set_time_limit(120s)
  (first, second) = (open_page(), open_page())
  draw_two_necks(second)
  expect asks_on(first, "Surprise me")
  stroke(second, points([(0, 30), (220, 30)]))
  expect not is_asking(first) and count_heads(first) == 3 and count_heads(second) == 3
  first.click("Surprise me")
  first.click("Replace it")
  first.click("Undo")
  expect count_heads(second) == 3 and asks_on(first, "Surprise me")
}

test "the question closes when another tab renames the beast, or answers first" {
  set_time_limit(120s)
  (first, second) = (open_page(), open_page())
  name_beast(second, "Trudy")
  expect asks_on(first, "Draw your own")
  name_beast(second, "Otto")
  expect not is_asking(first) and names_on_poster(first) == ["Otto", "Otto"]
  expect asks_on(first, "Draw your own") and asks_on(second, "Surprise me")
  second.click("Replace it")
  expect not is_asking(first)
    and count_heads(first) > 0
    and count_heads(first) == count_heads(second)
}

fn press(tab: BrowserTab, button: Str) {
  if button.starts_with("Open") { press_on_card(tab, 1, button) } else { tab.click(button) }
}

// The paper has Otto, and the one card has the same beast as Ida.
fn open_with_otto() -> BrowserTab {
  tab = open_page()
  tab.click("Unleash Hercules")
  name_beast(tab, "Ida")
  add_beast(tab)
  name_beast(tab, "Otto")
  tab
}

test "each of the four buttons can add the beast first, and then doesn't ask about it" {
  set_time_limit(120s)
  button = each("Draw your own", "Surprise me", "Open", "Open its doodle")
  tab = open_with_otto()
  otto = saved(tab)
  press(tab, button)
  expect is_asking(tab) and tab.is_focused("Keep it")
  expect add_and_replace(tab) == "" and saved(tab) != otto and tab.count(css("dialog")) == 0
  tab.click("Undo")
  tab.reload()
  expect saved(tab) == otto
  press(tab, button)
  expect not is_asking(tab) and tab.is_enabled("Undo")
  open_bestiary(tab)
  expect cards_shown(tab).map(card => card.cut(':').0) == ["Otto", "Ida"]
}

test "if the beast can't be stored, the question says so and nothing is replaced" {
  tab = open_with_otto()
  otto = saved(tab)
  tab.set_storage_full(true)
  tab.click("Surprise me")
  expect add_and_replace(tab).starts_with("This browser couldn't store the beast.")
  expect saved(tab) == otto and tab.is_focused("Add it and replace")
  tab.click("Keep it")
  expect names_on_poster(tab)[0] == "Otto"
  tab.set_storage_full(false)
  tab.click("Surprise me")
  expect is_asking(tab) and tab.count(css("dialog [role=alert]")) == 0
  expect add_and_replace(tab) == "" and saved(tab) != otto
}

test "if another tab has just added the beast, its card will do" {
  (first, second) = (open_with_otto(), open_page())
  first.click("Draw your own")
  add_beast(second)
  expect add_and_replace(first) == "" and first.is_disabled("Make a poster")
  open_bestiary(first)
  expect cards_shown(first).size == 2
}

test "a beast is asked about again once another tab has let its card go" {
  (first, second) = (open_with_otto(), open_page())
  add_beast(first)
  press_on_card(second, 1, "Let it go")
  second.click("Yes, let it go")
  first.click("Surprise me")
  expect becomes_true(30s, () => is_asking(first))
}

test "nothing is replaced if another tab has changed the beast, even before this one hears" {
  tab = open_with_otto()
  theirs = (saved(tab) else "").replace("Otto", "Trudy")
  tab.click("Surprise me")
  store_save(tab, theirs, is_heard: false)
  tab.click(each("Replace it", "Add it and replace"))
  expect becomes_true(30s, () => not is_asking(tab))
  expect saved(tab) == theirs and names_on_poster(tab)[0] == "Trudy"
}

test "the question before opening a card closes if another tab lets that card go" {
  (first, second) = (open_page(), open_page())
  second.click("Unleash Hercules")
  add_beast(second)
  name_beast(second, "Otto")
  before = saved(second)
  press_on_card(first, 1, each("Open", "Open its doodle"))
  expect is_asking(first)
  press_on_card(second, 1, "Let it go")
  second.click("Yes, let it go")
  expect becomes_true(30s, () => not is_asking(first))
  expect saved(first) == before and cards_shown(first) == []
}
