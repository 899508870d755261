import test_tabs { css }
import ./page_helpers {
  count_heads, draw_forked_beast, head_place, open_page, paper, settle, stroke, take_up, tap_head,
}

with test_tabs

test "one Undo takes back a whole swipe, and Redo cuts again" {
  tab = open_page()
  expect tab.is_disabled("Undo")
  (first, second) = (head_place(tab, 0), head_place(tab, 1))
  stroke(tab, [first.mix(second, -0.3), first.mix(second, 0.5), second.mix(first, -0.3)])
  expect tab.texts(css("#heads, #slashes")) == ["11", "2"]
  tab.click("Undo")
  expect tab.texts(css("#heads, #slashes")) == ["8", "0"] and tab.is_disabled("Undo")
  tab.click("Redo")
  expect count_heads(tab) == 11 and tab.is_disabled("Redo")
}

test "a beast that was cleared away by mistake can be had back" {
  tab = open_page()
  tap_head(tab, 3)
  tab.click("Draw your own")
  tab.click("Draw your own")
  expect count_heads(tab) == 0
  tab.click("Undo")
  expect count_heads(tab) == 11
  tab.click("Surprise me")
  expect count_heads(tab) > 0 and tab.texts(css("#slashes")) == ["0"]
  tab.click("Undo")
  expect tab.texts(css("#heads, #slashes")) == ["11", "1"]
}

test "undoing back to an earlier beast brings all of it into view" {
  tab = open_page()
  take_up(tab, "Pen")
  whole = tab.attribute(paper(), "viewBox")
  draw_forked_beast(tab)
  for _ in 0..4 { tab.click("Undo") }
  settle()
  expect count_heads(tab) == 8 and tab.attribute(paper(), "viewBox") == whole
}
