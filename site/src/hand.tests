// The first beast is (oo)(o(ooo)o)o, in the brackets of bracket_helpers.tests.
import test_tabs { BrowserTab, css }
import ./bracket_helpers { kinked, square_body }
import ./hydra { Hydra }
import ./lunch { Lunch }
import ./neck { Dot, Neck, Pose }
import ./page_helpers {
  count_heads, drag_through, head_place, news, open_page, open_page_with, paper, point_to, points,
  settle, store_beast, stroke, tap_head,
}

with test_tabs

test "a head on the body is gone for good" {
  tab = open_page()
  tap_head(tab, 7)
  expect count_heads(tab) == 7
  expect news(tab) == "Snick! That head was on the body, so it's gone for good. 8 heads became 7."
}

test "a deeper head is answered with as many copies as were chosen" {
  tab = open_page()
  tap_head(tab, 3)
  expect count_heads(tab) == 11
  expect news(tab) == "Snick! 2 copies of its branch sprouted one joint lower. 8 heads became 11."
  tab.click("1 copy")
  tap_head(tab, 0)
  expect count_heads(tab) == 11 and tab.count(css("#paper .neck")) == 17
  expect news(tab) == "Snick! 1 copy of its branch sprouted from the body. 11 heads became 11."
}

test "one swipe cuts each head in its way, and spares what sprouts meanwhile" {
  tab = open_page()
  (first, second) = (head_place(tab, 0), head_place(tab, 1))
  drag_through(tab, [first.mix(second, -0.3), second.mix(first, -0.3)])
  settle()

  // (oo) became (o)(o)(o), and then the first of those became ooo.
  expect count_heads(tab) == 6 + 2 + 3
  point_to(tab, head_place(tab, 0))
  tab.pointer_up()
  expect count_heads(tab) == 11
}

// The whole menu in a row. The first head is at (-250, -160), and the others are 100 apart.
fn row_of_heads() -> Hydra {
  var hydra = Hydra(square_body())
  for i, lunch in Lunch.all {
    hydra.sprout([], Neck {
      ..kinked(lunch),
      pose: Pose { root: Dot { x: 100 * i - 250, y: -60 } },
    })
  }

  hydra
}

fn dishes_with_votes(tab: BrowserTab) -> Text {
  tab.texts(css(".ballot-box li:not(.unloved)")).join(", ")
}

test "a swipe cuts just the heads that it touches, whether in one move or many, and either way" {
  set_time_limit(120s)
  for stops in [[-190, 90].list(), [90, -190], [-190, -100, 0, 90], [-100, 0, -190, 90]] {
    tab = open_page_with(row_of_heads())
    settle()
    stroke(tab, points(stops.map(x => (x, -160))))
    expect dishes_with_votes(tab) == "Pizza 1, Cake 1, Hercules 1"
    tab.close()
  }
}

test "a swipe cuts no more once another tab has changed the beast" {
  tab = open_page_with(row_of_heads())
  settle()
  drag_through(tab, points([(-200, -160), (-100, -160)]))
  expect count_heads(tab) == 5

  // The other tab undoes the cut. The swipe's routes would now name other heads.
  store_beast(tab, row_of_heads())
  settle()
  point_to(tab, Point(250.0, -160.0))
  tab.pointer_up()
  expect count_heads(tab) == 6 and tab.is_disabled("Undo")
}

test "a swipe or a tap that misses does nothing" {
  tab = open_page()
  stroke(tab, [Point(-150.0, 60.0), Point(150.0, 60.0)])
  stroke(tab, [Point(0.0, 0.0)])
  expect count_heads(tab) == 8
}

test "two fingers zoom and cut nothing, and the whole beast can be shown again" {
  tab = open_page()
  (whole, head) = (tab.attribute(paper(), "viewBox"), head_place(tab, 3))
  tab.finger_down(paper(), head.x, head.y)
  tab.finger_down(paper(), 0.0, -100.0, finger: 2)
  tab.finger_move(paper(), 0.0, 50.0, finger: 2)
  tab.finger_up(finger: 2)
  tab.finger_up()
  settle()
  expect count_heads(tab) == 8 and tab.attribute(paper(), "viewBox") != whole
  tab.click("Show all")
  settle()
  expect tab.attribute(paper(), "viewBox") == whole
}

test "a touch that's interrupted isn't a tap" {
  tab = open_page()
  head = head_place(tab, 7)
  tab.finger_down(paper(), head.x, head.y)
  tab.cancel_touch()
  expect count_heads(tab) == 8
  tab.finger_down(paper(), head.x, head.y)
  tab.finger_up()
  expect count_heads(tab) == 7
}

test "opening the help in the middle of a swipe doesn't leave the pointer stuck" {
  tab = open_page()
  drag_through(tab, [Point(-100.0, 50.0), Point(100.0, 50.0)])
  tab.press("?")
  tab.pointer_up()
  tab.press("escape")
  view = tab.attribute(paper(), "viewBox")
  point_to(tab, head_place(tab, 7))
  expect tab.count(css(".scared")) == 1 and tab.attribute(paper(), "viewBox") == view
}

test "the wheel zooms in on the pointer, and a head can still be hit there" {
  tab = open_page()
  before = tab.bounding_box(css("#paper .body")).width
  tab.scroll_by(paper(), 0.0, -100.0)
  expect tab.bounding_box(css("#paper .body")).width > 1.05 * before
  tap_head(tab, 7)
  expect count_heads(tab) == 7
}
