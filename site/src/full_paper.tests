// Slashes at beasts that fill the paper, or nearly do.
import test_tabs { BrowserTab, css }
import ./hydra { Hydra }
import ./neck { Dot, Neck, Pose }
import ./player { head_place, news, open_page_with, point_to, settle, tap_head }
import ./specimens { hydra_of, square_body }

with test_tabs

// The branches stand in rows of 25 above the body, so that no head is in the way of another.
fn open_orchard(brackets: Str, copies: Str) -> BrowserTab {
  var hydra = Hydra(square_body())
  for i, neck in hydra_of(brackets).necks {
    root = Dot { x: 130 * (i % 25) - 1560, y: -200 - 260 * (i / 25) }
    hydra.sprout([], Neck { ..neck, pose: Pose { root } })
  }

  tab = open_page_with(hydra)
  tab.click(copies)
  settle()
  tab
}

fn tally(tab: BrowserTab) -> Text {
  [votes, heads, slashes] = tab.texts(css("#votes, #heads, #slashes")) else panic("there are three")
  expect votes == heads and "{player.count_heads(tab)}" == heads
  "necks {tab.count(css("#paper .neck"))}, heads {heads}, slashes {slashes}"
}

test "the preview marks a branch and its joint only if a copy will fit" {
  set_time_limit(120s)
  tab = open_orchard("((ooo))" + "(o)".repeat(247), "2 copies")
  point_to(tab, head_place(tab, 0))
  expect news(tab) == "Room is short. Nothing will grow back. 250 heads will become 249."
  expect tab.count(css(".neck.golden, .sprouting")) == 0 and tab.count(css(".scared")) == 1
  tap_head(tab, 0)
  expect tally(tab) == "necks 498, heads 249, slashes 1"

  // The branch is smaller now, and there's more room.
  point_to(tab, head_place(tab, 0))
  expect news(tab)
    == "Room is short. 1 copy of the golden branch will sprout from the ringed joint. 249 heads will become 249."
  expect tab.count(css(".neck.golden")) == 2 and tab.count(css(".sprouting")) == 1
  tap_head(tab, 0)
  expect news(tab)
    == "Snick! The paper ran out of room. 1 copy of its branch sprouted one joint lower. 249 heads became 249."
  expect tally(tab) == "necks 499, heads 249, slashes 2"
}
