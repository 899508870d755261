import test_tabs { BrowserTab, css, wait }
import ./battle { Battle }
import ./bracket_helpers { hydra_of }
import ./geometry { Point }
import ./hydra { most_joints }
import ./page_helpers {
  count_heads, drag_through, draw_forked_beast, head_place, name_beast, news, old_save_of_chain,
  open_page, open_save, paper, point_to, points, saved, settle, store_save, stroke, take_up,
  tap_head,
}

with test_tabs

test "the beast is still there after a reload" {
  tab = open_page()
  draw_forked_beast(tab)
  before = head_place(tab, 1)
  tab.reload()
  settle()
  expect count_heads(tab) == 2 and head_place(tab, 1).distance(before) < 1.0
}

test "blank paper stays blank after a reload, with the pen ready for the body and its necks" {
  tab = open_page()
  tab.click("Draw your own")
  expect saved(tab) == `{"name":""}`
  tab.reload()
  expect count_heads(tab) == 0 and news(tab) == "Draw a big loop for the body."
  stroke(tab, points([(0, -60), (100, 10), (70, 70), (-70, 70), (-100, 10)]))
  expect news(tab) == "Now draw a neck, from the body outward."
}

test "a second tab follows the first, and can't undo its work" {
  (first, second) = (open_page(), open_page())
  tap_head(second, 7)
  tap_head(first, 3)
  expect count_heads(first) == 10 and count_heads(second) == 10 and second.is_disabled("Undo")
}

// Everything that changes the beast, or that lasts long enough for another tab to get in first.
type Doing =
  | hacking
  | swiping
  | tapping
  | drawing
  | aiming
  | changing_a_mind
  | undoing
  | redoing
  | naming
  | hatching
  | asking

fn Doing.start(self, tab: BrowserTab) {
  if self is :drawing | :changing_a_mind { take_up(tab, "Pen") }

  match self {
    :hacking => tab.click("Unleash Hercules")
    :swiping => drag_through(tab, [Point(0.0, 0.0), head_place(tab, 7)])
    :tapping => drag_through(tab, [head_place(tab, 0)])
    :drawing => drag_through(tab, [Point(0.0, 0.0), Point(-100.0, 0.0)])
    :aiming | :changing_a_mind => tab.press_in(paper(), "right")
    :undoing => tap_head(tab, 7)
    :redoing => {
      tap_head(tab, 7)
      tab.click("Undo")
    }
    :naming => tab.click("Make a poster")
    :hatching => {}
    :asking => {
      name_beast(tab, "Otto")
      tab.click("Surprise me")
      expect tab.is_visible("Replace it")
    }
  }

  wait(1s)
}

fn Doing.finish(self, tab: BrowserTab, is_heard: Bool) {
  match self {
    :hacking => wait(2s)
    :swiping | :drawing => {
      point_to(tab, head_place(tab, 0))
      tab.pointer_up()
    }
    :tapping => tab.pointer_up()
    :aiming | :changing_a_mind => tab.press("enter")
    :undoing => tab.press("ctrl+z")
    :redoing => tab.press("ctrl+shift+z")
    :naming => {
      tab.type("Name your beast", "Otto")
      tab.type("Name your beast", "")
      tab.click("Close")
    }
    :hatching => {
      tab.click("Surprise me")
      if tab.is_visible("Replace it") { tab.click("Replace it") } else { expect not is_heard }
    }
    :asking => {
      if not is_heard { tab.click("Replace it") }
      expect not tab.is_visible("Replace it")
    }
  }
}

test "whatever this tab is doing, a beast that another tab saves is kept, or is an Undo away" {
  set_time_limit(300s)
  (doing, is_heard) = (each(Doing.all), each(true, false))
  theirs = NamedBeast { battle: Battle { hydra: stock.hydra_from(first_seed), slashes: 77 } }.text()
  tab = open_page()
  doing.start(tab)
  store_save(tab, theirs, is_heard: is_heard)
  doing.finish(tab, is_heard)
  if tab.is_enabled("Undo") { tab.click("Undo") }
  expect tab.texts(css("#heads, #slashes")) == ["8", "77"]
  expect saved(tab) == theirs
}

test "a beast that can't be saved stays on the paper, and can be slashed again" {
  tab = open_page()
  tap_head(tab, 7)
  tab.set_storage_full(true)
  tap_head(tab, 3)
  tap_head(tab, 0)
  expect tab.texts(css("#slashes")) == ["3"]
  tab.click("Undo")
  expect tab.texts(css("#heads, #slashes")) == ["10", "2"]
}

test "a save that can't be read gives the first beast" {
  tab = open_save(`{"battle":{"hydra":{"body":[]}}}`)
  expect count_heads(tab) == 8
}

test "a save with too many necks isn't read" {
  neck = `{"stroke":[{},{"y":-90}],"lunch":"cake"}`
  for count in [500, 501] {
    necks = List.filled(count, Text(neck)).join(",")
    text = `{"battle":{"hydra":{"body":[{},{"x":90}],"necks":[` + necks + "]}}}"
    expect (json.try_decode<NamedBeast>(text) is not none) == (count == 500)
  }
}

test "the deepest beast that the pen allows can be read back" {
  hydra = hydra_of("(".repeat(most_joints - 1) + "o" + ")".repeat(most_joints - 1))
  tab = open_save(NamedBeast { battle: Battle { hydra } }.text())
  expect tab.count(css("#paper .neck")) == 24
}

test "the deepest doodle can be read back" {
  hydra = hydra_of("(".repeat(most_joints - 1) + "o" + ")".repeat(most_joints - 1))
  var slashed = Battle { hydra }
  slashed.slash(List.filled(most_joints, 0), 2)
  read_back = json.decode<NamedBeast>(NamedBeast { battle: slashed }.text())
  expect read_back.battle == slashed and slashed.doodle?.hydra == hydra
}

test "a save with 24 necks end to end can be drawn on, and one with 25 gives the first beast" {
  tab = open_save(old_save_of_chain(24))
  expect count_heads(tab) == 1
  take_up(tab, "Pen")
  stroke(tab, points([(0, 40), (200, 40), (400, 40)]))
  expect count_heads(tab) == 2
  tab.close()
  expect count_heads(open_save(old_save_of_chain(25))) == 8
}

test "a beast that has been slashed 4294967295 times can be slashed again" {
  tab = open_save(old_save_of_chain(2, slashes: 4294967295))
  settle()
  tap_head(tab, 0)
  expect tab.texts(css("#heads, #votes, #slashes")) == ["3", "3", "4294967295"]
  expect not tab.screen().contains("Something went wrong")
  tab.click("Draw your own")
  expect tab.is_visible("Replace it")
}
