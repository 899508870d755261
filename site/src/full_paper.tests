// Slashes at beasts that fill the paper, or nearly do.
import test_tabs { BrowserTab, css, wait }
import ./bracket_helpers { hydra_of, square_body }
import ./hydra { Hydra }
import ./neck { Dot, Neck, Pose }
import ./page_helpers {
  count_heads, faces_in_inset, head_place, news, open_page_with, paper, point_to, points, saved,
  settle, stroke, take_up, tap_head,
}

with test_tabs

// The branches stand in rows of 25 above the body, so that no head is in the way of another.
fn open_orchard(brackets: Str, copies: Str) -> BrowserTab {
  var hydra = Hydra(square_body())
  for i, neck in hydra_of(brackets).necks {
    root = Dot { x: 130 * (i % 25) - 1560, y: -200 - 260 * (i / 25) }
    hydra.sprout([], Neck { ..neck, pose: Pose { root } })
  }

  tab = open_page_with(hydra)
  tab.click(copies)
  settle()
  tab
}

fn tally(tab: BrowserTab) -> Text {
  [votes, heads, slashes] = tab.texts(css("#votes, #heads, #slashes")) else panic("there are three")
  expect votes == heads and "{count_heads(tab)}" == heads
  "necks {tab.count(css("#paper .neck"))}, heads {heads}, slashes {slashes}"
}

test "a head comes off even if no copy fits, and the page says why nothing grew back" {
  set_time_limit(120s)
  tab = open_page_with(hydra_of("(oo)(" + "o".repeat(496) + ")"))
  tab.set_reduced_motion(true)
  settle()
  point_to(tab, head_place(tab, 0))
  expect news(tab) == "Room is short. Nothing will grow back. 498 heads will become 497."
  tap_head(tab, 0)
  expect news(tab) == "Snick! The paper ran out of room. Nothing grew back. 498 heads became 497."
  expect tab.texts(css("#heads, #slashes")) == ["497", "1"] and tab.is_enabled("Undo")
}

test "the preview marks a branch and its joint only if a copy will fit" {
  set_time_limit(120s)
  tab = open_orchard("((ooo))" + "(o)".repeat(247), "2 copies")
  point_to(tab, head_place(tab, 0))
  expect news(tab) == "Room is short. Nothing will grow back. 250 heads will become 249."
  expect tab.count(css(".neck.golden, .sprouting")) == 0 and tab.count(css(".scared")) == 1
  tap_head(tab, 0)
  expect tally(tab) == "necks 498, heads 249, slashes 1"

  // The branch is smaller now, and there's more room.
  point_to(tab, head_place(tab, 0))
  expect news(tab)
    == "Room is short. 1 copy of the golden branch will sprout from the ringed joint. 249 heads will become 249."
  expect tab.count(css(".neck.golden")) == 2 and tab.count(css(".sprouting")) == 1
  tap_head(tab, 0)
  expect news(tab)
    == "Snick! The paper ran out of room. 1 copy of its branch sprouted one joint lower. 249 heads became 249."
  expect tally(tab) == "necks 499, heads 249, slashes 2"
}

fn stalks(count: Size) -> Text { "(o)".repeat(count) }

test "the last slashes fill the paper, as their previews say" {
  set_time_limit(300s)
  tab = open_orchard(stalks(248) + "o", "3 copies")
  expect tally(tab) == "necks 497, heads 249, slashes 0"
  point_to(tab, head_place(tab, 3))
  expect news(tab)
    == "3 copies of the golden branch will sprout from the body. 249 heads will become 252."
  tap_head(tab, 3)
  expect tally(tab) == "necks 499, heads 252, slashes 1"
  expect news(tab) == "Snick! 3 copies of its branch sprouted from the body. 249 heads became 252."

  point_to(tab, head_place(tab, 5))
  expect news(tab)
    == "Room is short. 2 copies of the golden branch will sprout from the body. 252 heads will become 254."
  tap_head(tab, 5)
  expect tally(tab) == "necks 500, heads 254, slashes 2"
  expect news(tab)
    == "Snick! The paper ran out of room. 2 copies of its branch sprouted from the body. 252 heads became 254."
  expect tab.texts(css(".copies [aria-pressed=true]")) == ["3"]
  tab.click("Undo")
  expect tally(tab) == "necks 499, heads 252, slashes 1"
  tab.click("Redo")
  expect tally(tab) == "necks 500, heads 254, slashes 2"

  tab.press_in(paper(), "right")
  expect news(tab)
    == "Room is short. 1 copy of the golden branch will sprout from the body. 254 heads will become 255."
  tab.press("enter")
  expect tally(tab) == "necks 500, heads 255, slashes 3"
  settle()
  tap_head(tab, 248)
  expect news(tab)
    == "Snick! That head was on the body, so it's gone for good. 255 heads became 254."
  tab.reload()
  expect tally(tab) == "necks 499, heads 254, slashes 4"
}

test "a first slash that's short of room is on the poster, with its doodle" {
  set_time_limit(300s)
  tab = open_orchard("(oo)" + stalks(247), "3 copies")
  expect tally(tab) == "necks 497, heads 249, slashes 0"
  tap_head(tab, 0)
  expect tally(tab) == "necks 500, heads 250, slashes 1"
  expect faces_in_inset(tab) == 249
  tab.click("Make a poster")
  expect tab.texts(css("#poster .story")) == ["250 heads, after 1 slash"]
}

test "a swipe gives each head the room that's left by then, and is one step for Undo" {
  set_time_limit(300s)
  tab = open_orchard(stalks(249), "3 copies")
  stroke(tab, points([(-1620, -400), (-1370, -400)]))
  expect tally(tab) == "necks 500, heads 253, slashes 2"
  tab.click("Undo")
  expect tally(tab) == "necks 498, heads 249, slashes 0"
}

test "a swipe goes on after a slash that's short of room, and uses the room that it makes" {
  set_time_limit(300s)
  tab = open_orchard("(o)oo" + stalks(248), "3 copies")

  // One copy fits. Then the two singles go, and make room for all three of the next stalk's.
  stroke(tab, points([(-1700, -400), (-1560, -400), (-1430, -300), (-1300, -300), (-1170, -400)]))
  expect tally(tab) == "necks 500, heads 253, slashes 4"
  expect news(tab) == "Snick! 3 copies of its branch sprouted from the body. 250 heads became 253."
}

test "Hercules stops after a slash that's short of room, and the pen still refuses a neck" {
  set_time_limit(300s)
  tab = open_orchard(stalks(250), "2 copies")
  tab.click("Unleash Hercules")
  settle()
  expect tally(tab) == "necks 500, heads 251, slashes 1" and tab.is_enabled("Unleash Hercules")
  take_up(tab, "Pen")
  before = saved(tab)
  stroke(tab, points([(0, 50), (0, 150), (0, 300)]))
  expect news(tab).starts_with("The beast would outgrow the paper")
  expect tally(tab) == "necks 500, heads 251, slashes 1"
  expect saved(tab) == before
}

test "Hercules goes on after a slash that exactly fills the paper" {
  set_time_limit(300s)
  tab = open_orchard(stalks(249), "3 copies")
  tab.click("Unleash Hercules")
  expect tally(tab) == "necks 500, heads 252, slashes 1"
  expect news(tab) == "Snick! 3 copies of its branch sprouted from the body. 249 heads became 252."
  wait(600ms)
  expect tab.texts(css("#slashes")) == ["2"]
}
