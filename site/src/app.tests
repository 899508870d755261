import test_tabs { BrowserTab, becomes_true, css, open_blank_tab, open_tab }
import ./page_helpers {
  click_here, count_heads, head_place, news, open_page, paper, point_to, settle, tap_head,
  tool_in_hand,
}

with test_tabs

test "the page opens on a hydra, and says what to do" {
  tab = open_tab("/")
  expect tab.count(css("#paper .body")) == 1 and count_heads(tab) == 8
  expect news(tab) == "Swipe through a head, or tap one, and see what grows back."
}

test "the README's example runs as it's shown" {
  set_time_limit(120s)
  tab = open_page()
  expect count_heads(tab) == 8 and tool_in_hand(tab) == "Sword"
  expect tab.attribute(css("#paper .head:nth-child(4)"), "data-lunch") == "noodles"
  point_to(tab, head_place(tab, 3))
  expect news(tab)
    == "2 copies of the golden branch will sprout from the ringed joint. 8 heads will become 11."
  click_here(tab)
  expect count_heads(tab) == 11 and tab.texts(css(".ballot-box h2")) == ["Sushi or Cake?"]
  expect tab.texts(css(".ballot-box li"))[..2] == ["Sushi 3", "Cake 3"]
  tab.click("Make a poster")
  tab.type("Name your beast", "Gertrude")
  tab.click("Save as PNG")
  expect becomes_true(30s, () => tab.downloads().map(file => file.name) == ["Gertrude.png"])
  expect tab.texts(css("#poster .story")) == ["11 heads, after 1 slash"]
  expect tab.count(css("#poster .inset .head")) == 8
}

test "the shortcuts do what the help says" {
  tab = open_page()
  tab.press("?")
  expect tab.is_visible("How a hydra works")
  tab.click("Got it")
  tab.press("p")
  expect tool_in_hand(tab) == "Pen"
  tab.press("s")
  settle()
  tap_head(tab, 7)
  tab.press("ctrl+z")
  expect count_heads(tab) == 8
  tab.press("ctrl+shift+z")
  expect count_heads(tab) == 7
}

test "naming the beast doesn't set off a shortcut" {
  tab = open_page()
  tap_head(tab, 7)
  tab.click("Make a poster")
  tab.type("Name your beast", "sp?")
  tab.press("ctrl+z")
  expect count_heads(tab) == 7 and tab.count(css("#poster")) == 1
}

// The widths go up from the smallest phone's, and fall on each side of the style sheets' breaks.
fn expect_to_fit_any_width(tab: BrowserTab) {
  widths = [320, 335, 359, 360, 414, 540, 671, 672, 768, 959, 960, 1215, 1216]
  for (width, height) in [(360, 740)] + widths.map(width => (width, 568)) {
    tab.resize(width, height)
    spills = tab.overflows_horizontally(css("html, .tools, .ballot-box, dialog, .shelf, button"))
    cut_off = tab.bounding_boxes(css("button, dialog"))
      .filter(box => box.x < 0.0 or box.x + box.width > F64(width))
    expect (width, spills, cut_off) == (width, false, [])
  }
}

test "at any width from 320, the page and each dialog fit, with all of their buttons" {
  set_time_limit(300s)
  tab = open_blank_tab()
  if each(true, false) { tab.add_touch_screen() }
  tab.resize(320, 568)
  tab.visit("/")
  tab.set_frame_rate(4)
  for label in ["Bestiary", "Draw your own", "Surprise me", "Make a poster"] {
    expect tab.is_visible(label)
  }

  // A taller phone has room left for the paper.
  tab.resize(360, 740)
  expect tab.bounding_box(paper()).height > 300.0
  expect_to_fit_any_width(tab)
  for button in ["Unleash Hercules", "How it works", "Got it", "Make a poster"] {
    tab.press_in(button, "enter")
    expect_to_fit_any_width(tab)
  }

  tab.type("Name your beast", "W".repeat(40))
  for button in ["Close", "Surprise me", "Add it and replace", "Bestiary", "Let it go"] {
    tab.press_in(button, "enter")
    expect_to_fit_any_width(tab)
  }
}

test "random clicks and keys break nothing" {
  set_time_limit(300s)
  open_page().run_random_steps(60)
}
