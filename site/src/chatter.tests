import test_tabs { css, wait }
import ./lunch { Lunch }
import ./page_helpers {
  click_here, drag_through, draw_body, head_place, open_page, point_to, points,
}

with test_tabs

test "a new head says what it wants for lunch, and the bubble is just over it" {
  tab = open_page()
  draw_body(tab)
  expect tab.count(css(".bubble")) == 0
  drag_through(tab, points([(0, 0), (150, -200)]))
  tab.pointer_up()
  wait(1s)
  lunch =
    Lunch.from_name(tab.attribute(css(".head"), "data-lunch") else "") else panic("it has one")
  expect remarks(lunch).has(tab.texts(css(".bubble"))[0])
  (bubble, face) = (tab.bounding_box(css(".bubble")), tab.bounding_box(css(".head")))
  expect bubble.x < face.x + face.width / 2.0 < bubble.x + bubble.width
  expect face.y - 40.0 < bubble.y + bubble.height < face.y + 10.0
}

test "a head pleads with the sword, and blank paper is silent" {
  tab = open_page()
  point_to(tab, head_place(tab, 3))
  expect tab.texts(css(".bubble")) == ["Use your noodle!"]
  tab.click("Draw your own")
  wait(10s)
  expect tab.count(css(".bubble")) == 0
}

test "a head that's cut off tumbles away, and no longer counts" {
  tab = open_page()
  point_to(tab, head_place(tab, 7))
  click_here(tab)
  expect tab.count(css(".severed")) == 1 and tab.texts(css("#votes")) == ["7"]
  wait(2s)
  expect tab.count(css(".severed")) == 0
}
