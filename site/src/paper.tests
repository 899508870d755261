import math { tau }
import test_tabs { BrowserTab, css }
import ./bracket_helpers { kinked, square_body }
import ./geometry { Point }
import ./hydra { Hydra }
import ./neck { Neck, Dot, Pose }
import ./page_helpers {
  count_heads, drag_through, draw_body, draw_forked_beast, head_place, news, old_save_of_chain,
  open_page, open_page_with, open_save, paper, point_in_window, points, saved, settle, stroke,
  take_up, tap_head,
}

with test_tabs

test "each free end gets a face, where the pen left it" {
  tab = open_page()
  draw_forked_beast(tab)
  expect count_heads(tab) == 2 and tab.count(css("#paper .neck")) == 3
  expect head_place(tab, 0).distance(Point(0.0, -300.0)) < 3.0
  expect head_place(tab, 1).distance(Point(120.0, -280.0)) < 3.0
  expect tab.texts(css("#votes")) == ["2"]

  // The fork is drawn first. It runs from the joint on top of the trunk to its own face.
  fork = tab.bounding_boxes(css("#paper .neck"))[0]
  expect fork.overlaps(tab.bounding_box(css("#paper .neck circle")))
  expect fork.overlaps(tab.bounding_boxes(css("#paper .head"))[1])
  expect tab.bounding_boxes(css("#paper .neck"))[2].overlaps(tab.bounding_box(css("#paper .body")))
}

// The places are in pixels, in the window.
fn draw_in_window(tab: BrowserTab, places: [Point]) {
  for i, place in places {
    point_in_window(tab, place)
    if i == 0 { tab.pointer_down() }
  }

  tab.pointer_up()
  settle()
}

// It's 90 pixels in radius, about (480, 540), and is drawn in sixteenths of a turn.
fn draw_round_body(tab: BrowserTab, sixteenths: Int = 16) {
  tab.click("Draw your own")
  settle()
  draw_in_window(tab, List.filled_by(sixteenths + 1, i => {
    Point(480.0, 540.0).plus(Point.toward(F64(i) / 16.0 * tau).times(90.0))
  }))
}

test "a body that's drawn by going round more than once takes necks, also after a reload" {
  set_time_limit(120s)
  tab = open_page()
  draw_round_body(tab, sixteenths: each(24, 28, 32))
  draw_in_window(tab, points([(200, 400), (200, 200)]))
  expect news(tab) == "A neck has to start on the body, or on another neck."
  draw_in_window(tab, points([(480, 540), (480, 420), (480, 300)]))
  expect tab.texts(css("#heads, #votes")) == ["1", "1"]
  tab.reload()
  take_up(tab, "Pen")
  body = tab.bounding_box(css("#paper .body"))
  start = Point(body.x + 0.6 * body.width, body.y + 0.7 * body.height)
  draw_in_window(tab, [start, start.plus(Point(250.0, 0.0))])
  expect tab.texts(css("#heads, #votes")) == ["2", "2"]
}

test "forking a trunk whose heads are jostling moves no face, old or new" {
  var hydra = Hydra(square_body())
  forks = [kinked(:pizza, turn: -3), kinked(:salad, turn: 3)].list()
  hydra.sprout([], Neck { ..kinked(:cake, forks), pose: Pose { root: Dot { y: -60 } } })
  tab = open_page_with(hydra)
  take_up(tab, "Pen")
  faces = [head_place(tab, 0), head_place(tab, 1), Point(250.0, -110.0)]
  drag_through(tab, points([(8, -110), (100, -110), (250, -110)]))
  tab.pointer_up()
  for i, face in faces { expect head_place(tab, i).distance(face) < 3.0 }
}

test "copies are drawn with the strokes of their original" {
  tab = open_page()
  draw_forked_beast(tab)
  take_up(tab, "Sword")
  tap_head(tab, 1)

  // The necks are drawn in reverse, so each of the three branches is a fork and then its trunk.
  shapes = List.filled_by(
    6,
    i => tab.attribute(css("#paper .neck:nth-child({i + 2}) > :first-child"), "d"),
  )
  expect count_heads(tab) == 3 and tab.count(css("#paper .neck")) == 6
  expect shapes[0] == shapes[4] and shapes[2] == shapes[4] and shapes[4] != shapes[5]
}

test "the page leads a doodler through it, and explains each slip" {
  tab = open_page()
  tab.click("Draw your own")
  settle()
  expect news(tab) == "Draw a big loop for the body." and tab.is_disabled("Sword")
  stroke(tab, points([(-100, 0), (0, 0), (100, 0)]))
  expect news(tab) == "That's too thin to hold a lunch. Draw a bigger, rounder loop."
  draw_body(tab)
  expect news(tab) == "Now draw a neck, from the body outward."
  stroke(tab, points([(200, -200), (250, -300)]))
  expect news(tab) == "A neck has to start on the body, or on another neck."
  stroke(tab, points([(-30, 0), (30, 0)]))
  expect news(tab) == "That's too short for a neck. Draw it further out."
  stroke(tab, points([(0, 0), (0, -200)]))
  expect news(tab).starts_with("Start a stroke partway up a neck") and count_heads(tab) == 1
  take_up(tab, "Sword")
  tap_head(tab, 0)
  expect news(tab) == "That was the last head. Hercules lunches alone."
  expect tab.texts(css(".ballot-box h2")) == ["Lunch is off"]
}

test "tapping a face with the pen changes its vote" {
  tab = open_page()
  take_up(tab, "Pen")
  tap_head(tab, 3)
  expect news(tab) == "On second thought: Salad." and count_heads(tab) == 8
  expect tab.texts(css(".ballot-box li")).has("Salad 2")
}

test "a stroke that's interrupted leaves no neck" {
  tab = open_page()
  draw_body(tab)
  tab.finger_down(paper(), 0.0, 0.0)
  tab.finger_move(paper(), 0.0, -200.0)
  expect tab.attribute(css(".wet-ink"), "d") != ""
  tab.cancel_touch()
  expect count_heads(tab) == 0 and tab.attribute(css(".wet-ink"), "d") == ""

  drag_through(tab, points([(0, 0), (0, -200)]))
  tab.press_in("Sword", "enter")
  tab.pointer_up()
  expect count_heads(tab) == 0
}

test "the paper holds still between strokes" {
  tab = open_page()
  tab.click("Draw your own")
  settle()
  blank = tab.attribute(paper(), "viewBox")
  draw_forked_beast(tab)
  expect tab.attribute(paper(), "viewBox") == blank
}

test "the view moves after a stroke only if that ran off the paper, and then shows every face" {
  set_time_limit(120s)
  tab = open_page()
  draw_round_body(tab)
  still = tab.attribute(paper(), "viewBox")
  draw_in_window(tab, points([(480, 540), (390, 420), (300, 300)]))
  expect count_heads(tab) == 1 and tab.attribute(paper(), "viewBox") == still
  draw_in_window(tab, points([(480, 540), (480, 280), (480, 20)]))
  expect count_heads(tab) == 2 and tab.attribute(paper(), "viewBox") != still
  sheet = tab.bounding_box(paper())
  for face in tab.bounding_boxes(css("#paper .head")) {
    expect sheet.x <= face.x <= sheet.x + sheet.width - face.width
    expect sheet.y <= face.y <= sheet.y + sheet.height - face.height
  }
}

test "the pen won't draw on from a face that's 24 necks out, and says why" {
  tab = open_save(old_save_of_chain(24))
  take_up(tab, "Pen")
  face = head_place(tab, 0)
  stroke(tab, [face, face.plus(Point(400.0, 0.0))])
  expect news(tab) == "A neck can only have 24 joints. Start nearer the body."
  expect count_heads(tab) == 1 and saved(tab) == old_save_of_chain(24)
}
