import test_tabs { css, wait }
import ./bracket_helpers { hydra_of }
import ./geometry { Point }
import ./page_helpers {
  count_heads, draw_body, news, old_save_of_chain, open_page, paper, points, saved, store_beast,
  store_save, stroke,
}

with test_tabs

test "Hercules hacks until he's called off, and one Undo mends it all" {
  tab = open_page()
  tab.click("Unleash Hercules")
  wait(2s)
  tab.click("Stop him")
  wait(2s)
  expect tab.texts(css("#slashes")) == ["4"]
  tab.click("Undo")
  expect tab.texts(css("#heads, #slashes")) == ["8", "0"]
}

test "he stops when someone else touches the paper, or undoes" {
  tab = open_page()
  tab.click("Unleash Hercules")
  stroke(tab, [Point(0.0, 0.0)])
  expect tab.texts(css("#slashes")) == ["1"]
  tab.click("Unleash Hercules")
  tab.click("Undo")
  wait(2s)
  expect tab.texts(css("#slashes")) == ["1"]
}

test "he stops for the arrow keys, so that the head that they pick stays picked" {
  tab = open_page()
  tab.click("Unleash Hercules")
  tab.press_in(paper(), "right")
  wait(2s)
  expect tab.texts(css("#slashes")) == ["1"] and tab.count(css(".scared")) == 1
}

test "he stops when he has won" {
  tab = open_page()
  draw_body(tab)
  expect tab.is_disabled("Unleash Hercules")
  stroke(tab, points([(0, 0), (0, -150)]))
  stroke(tab, points([(0, -150), (80, -250)]))
  tab.click("Unleash Hercules")
  wait(5s)
  expect count_heads(tab) == 0 and tab.texts(css("#slashes")) == ["4"]
  expect news(tab) == "That was the last head. Hercules lunches alone."
  expect tab.is_disabled("Unleash Hercules")
}

test "he stops when another tab changes the beast" {
  tab = open_page()
  tab.click("Unleash Hercules")
  wait(1s)
  store_beast(tab, hydra_of("ooo"))
  wait(5s)
  expect count_heads(tab) == 3 and tab.is_enabled("Unleash Hercules")
}

test "he doesn't write over another tab's beast that he hasn't heard of yet" {
  tab = open_page()
  tab.click("Unleash Hercules")
  wait(1s)
  theirs = old_save_of_chain(3)
  store_save(tab, theirs, is_heard: false)
  wait(5s)
  expect saved(tab) == theirs
  expect count_heads(tab) == 1 and tab.is_enabled("Unleash Hercules")
}
