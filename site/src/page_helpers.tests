// Steps that the page tests share. They find things by reading the drawing, as a person would.
import json
import test_tabs { BrowserTab, css, open_blank_tab, open_tab, wait }
import ./battle { Battle }
import ./geometry { Point }
import ./hydra { Hydra }

// It's spelled out apart from the page's own, so that the tests notice if that changes.
const save_key = "hydra-pen"

pub fn paper() -> Text { css("#paper") }

// Opens the page, and waits for the first beast to hatch.
pub fn open_page() -> BrowserTab {
  tab = open_tab("/")
  tab.set_frame_rate(4)
  settle()
  tab
}

// Opens the page on a beast that was saved earlier.
pub fn open_page_with(hydra: Hydra) -> BrowserTab { open_save(save_of(hydra)) }

pub fn open_battle(battle: Battle) -> BrowserTab { open_save(save_of_battle(battle)) }

pub fn open_save(text: Str) -> BrowserTab {
  tab = open_blank_tab()
  store_save(tab, text)
  tab.visit("/")
  tab.set_frame_rate(4)
  tab
}

pub fn open_phone(width: Int, height: Int) -> BrowserTab {
  tab = open_blank_tab()
  tab.add_touch_screen()
  tab.resize(width, height)
  tab.visit("/")
  tab.set_frame_rate(4)
  tab
}

pub fn saved(tab: BrowserTab) -> Text? { tab.stored(:local, save_key) }

// An open page takes this for the work of another tab. It gets no event for one that isn't heard.
pub fn store_save(tab: BrowserTab, text: Str, is_heard: Bool = true) {
  tab.store(:local, save_key, text, is_heard: is_heard)
}

pub fn store_beast(tab: BrowserTab, hydra: Hydra) { store_save(tab, save_of(hydra)) }

fn save_of(hydra: Hydra) -> Text { save_of_battle(Battle { hydra }) }

fn save_of_battle(battle: Battle) -> Text { `{"battle":` + json.encode_deep(battle) + "}" }

// A save with one chain of necks, which goes straight up. It's written out by hand, so that it
// stays as the page's first version wrote it, and can break the limits.
pub fn old_save_of_chain(necks: Int, slashes: Int = 0) -> Text {
  body = `[{"x":-60,"y":-60},{"x":60,"y":-60},{"x":60,"y":60},{"x":-60,"y":60}]`
  neck = `{"stroke":[{},{"y":-90}],"lunch":"cake","forks":[`
  chain = neck.repeat(necks) + "]}".repeat(necks)
  `{"battle":{"hydra":{"body":` + body + `,"necks":[` + chain + `]},"slashes":` + "{slashes}}}"
}

// Opens the poster, types the name and closes it again.
pub fn name_beast(tab: BrowserTab, name: Str) {
  tab.click("Make a poster")
  tab.type("Name your beast", name)
  tab.click("Close")
}

// What the poster's field says, and then its title.
pub fn names_on_poster(tab: BrowserTab) -> List<Text> {
  tab.click("Make a poster")
  names = [tab.value("Name your beast")] + tab.texts(css("#poster .name"))
  tab.click("Close")
  names
}

// It's none if the poster has no inset.
pub fn faces_in_inset(tab: BrowserTab) -> Int? {
  tab.click("Make a poster")
  has_inset = tab.has_text(css("#poster"), "It began like this")
  faces = tab.count(css("#poster .inset .head"))
  tab.click("Close")
  if has_inset { faces } else { none }
}

pub fn settle() { wait(3.5s) }

pub fn count_heads(tab: BrowserTab) -> Int { tab.count(css("#paper .head")) }

pub fn tool_in_hand(tab: BrowserTab) -> Text {
  tab.texts(css("[aria-label=Tool] [aria-pressed=true]")).join("")
}

pub fn take_up(tab: BrowserTab, tool: Str) {
  tab.click(tool)
  settle()
}

pub fn is_asking(tab: BrowserTab) -> Bool { tab.is_visible("Replace your beast?") }

pub fn news(tab: BrowserTab) -> Text { tab.texts(css(".news")).join("") }

// Heads are numbered from 0, a branch at a time, in the order that they grew.
pub fn head_place(tab: BrowserTab, number: Int) -> Point {
  transform = tab.attribute(css("#paper .head:nth-child({number + 1})"), "transform") else ""
  numbers = transform.replace("translate(", "")
    .cut(')').0
    .words()
    .list()
    .filter_map(word => word.to_float())
  Point(numbers[0], numbers[1])
}

pub fn point_to(tab: BrowserTab, point: Point) { tab.point_at(paper(), point.x, point.y) }

// The dialog that's on top, or else the page, and where a place in the window is from its corner.
pub fn in_top_layer(tab: BrowserTab, place: Point) -> (Text, Point) {
  layer =
    [css("dialog.confirm"), css("dialog")].first_where(it => tab.count(it) > 0) else css("html")
  corner = tab.bounding_box(layer)
  (layer, place.minus(Point(corner.x, corner.y)))
}

// The place is in pixels, from the window's top left corner.
pub fn point_in_window(tab: BrowserTab, place: Point) {
  (layer, at) = in_top_layer(tab, place)
  tab.point_at(layer, at.x, at.y)
}

// Clicks without moving the pointer.
pub fn click_here(tab: BrowserTab) {
  tab.pointer_down()
  tab.pointer_up()
}

pub fn tap_head(tab: BrowserTab, number: Int) {
  point_to(tab, head_place(tab, number))
  click_here(tab)
  settle()
}

// The first beast after 18 slashes, just as it comes back from a reload.
pub fn open_beast_of_45_heads() -> BrowserTab {
  tab = open_page()
  tab.click("3 copies")
  for _ in 0..18 {
    tab.press_in(paper(), "right")
    tab.press("enter")
  }

  tab.reload()
  tab.set_frame_rate(20)
  tab.click("3 copies")
  settle()
  expect tab.texts(css("#heads, #slashes")) == ["45", "18"]
  tab
}

// Presses at the first point and drags through the others, but doesn't let go.
pub fn drag_through(tab: BrowserTab, points: [Point]) {
  point_to(tab, points[0])
  tab.pointer_down()
  for point in points[1..] { point_to(tab, point) }
}

pub fn stroke(tab: BrowserTab, points: [Point]) {
  drag_through(tab, points)
  tab.pointer_up()
  settle()
}

pub fn points(pairs: [(Int, Int)]) -> List<Point> { pairs.map(((x, y)) => Point(F64(x), F64(y))) }

// Clears the paper, and draws a body round the origin.
pub fn draw_body(tab: BrowserTab) {
  tab.click("Draw your own")
  settle()
  stroke(tab, points([(0, -60), (70, -45), (100, 10), (70, 70), (-70, 70), (-100, 10), (-70, -45)]))
}

// Draws a neck up to (0, -300), and forks it at (0, -180) toward (120, -280).
pub fn draw_forked_beast(tab: BrowserTab) {
  draw_body(tab)
  stroke(tab, points([(0, 0), (12, -110), (0, -180), (-14, -240), (0, -300)]))
  stroke(tab, points([(0, -180), (70, -210), (120, -280)]))
}
