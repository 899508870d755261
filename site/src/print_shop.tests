import test_tabs { becomes_true, css }
import ./bestiary_helpers { add_beast, cards_shown, open_bestiary }
import ./bracket_helpers { hydra_of, kinked, square_body }
import ./hydra { Hydra }
import ./lunch { Lunch }
import ./page_helpers {
  count_heads, draw_body, faces_in_inset, name_beast, names_on_poster, news, old_save_of_chain,
  open_page, open_page_with, open_save, points, settle, stroke, take_up, tap_head,
}

with test_tabs

test "the poster shows the beast, its story and its vote" {
  tab = open_page()
  tap_head(tab, 3)
  tab.click("Make a poster")
  expect tab.count(css("#poster .portrait .head")) == 11
  expect tab.count(css("#poster .inset .head")) == 8
  expect tab.texts(css("#poster :is(.name, .story, .verdict)"))
    == ["The Undecided Hydra", "11 heads, after 1 slash", "Sushi or Cake?"]
  expect tab.texts(css("#poster .result text")).join(" ")
    == "3 Sushi 3 Cake 2 Pizza 2 Hercules 1 Salad 0 Noodles"
  tab.click("Close")
  expect tab.count(css("#poster")) == 0
}

test "the inset comes with the first slash, goes with its Undo, and outlasts a reload" {
  tab = open_page_with(hydra_of("(oo)(ooo)ooo"))
  expect faces_in_inset(tab) is none
  settle()
  tap_head(tab, 0)
  expect faces_in_inset(tab) == 8
  tab.click("Undo")
  expect faces_in_inset(tab) is none
  tab.click("Redo")
  settle()
  tap_head(tab, 0)
  tab.reload()
  expect tab.texts(css("#slashes")) == ["2"] and faces_in_inset(tab) == 8
}

test "a beast that was saved after a slash, without its doodle, gets no inset" {
  tab = open_save(old_save_of_chain(3, slashes: 3))
  settle()
  tap_head(tab, 0)
  expect tab.texts(css("#slashes")) == ["4"] and faces_in_inset(tab) is none
}

test "it's saved as an SVG file, whatever the beast is called" {
  tab = open_page()
  tab.click("Make a poster")
  tab.type("Name your beast", " Fish & <Chips> ")
  tab.click("Save as SVG")
  [file] = tab.downloads() else panic("one file is saved")
  expect file.name.ends_with(".svg") and file.text().contains(`xmlns="http://www.w3.org/2000/svg"`)
  expect file.text().contains(">Fish &amp; &lt;Chips&gt;<")
  expect file.text().split_text("data-lunch=").list().size == 8 + 1
}

test "it's saved as a PNG file of 2800 by 2400 pixels" {
  tab = open_page()
  tab.click("Make a poster")
  tab.click("Save as PNG")
  expect becomes_true(30s, () => tab.downloads().size == 1)
  file = tab.downloads()[0]
  expect file.name == "The Undecided Hydra.png"
  expect file.body.be32(16) == 2800 and file.body.be32(20) == 2400 and file.body.size > 100_000
}

// A word processor puts this character on the clipboard for a line break.
test "a name that's pasted with a vertical tab in it still makes both posters" {
  tab = open_page()
  tab.click("Make a poster")
  tab.paste("Name your beast", "Big\u{b}Bert")
  tab.click("Save as SVG")
  tab.click("Save as PNG")
  expect becomes_true(30s, () => tab.downloads().size == 2)
  expect tab.downloads()[0].text().contains(">Big Bert<")
}

test "copies that are still sprouting are full grown on the poster, and Hercules stops for it" {
  tab = open_page()
  tab.click("Unleash Hercules")
  tab.click("Make a poster")
  expect tab.count(css(`#poster .head:not([transform$="scale(1.00)"])`)) == 0
  settle()
  expect tab.texts(css("#poster .story"))[0].ends_with("after 1 slash")
}

test "blank paper makes no poster" {
  tab = open_page()
  tab.click("Draw your own")
  expect tab.is_disabled("Make a poster")
}

test "the name stays through Undo, Redo and a reload, and isn't a step" {
  tab = open_page()
  tap_head(tab, 3)
  name_beast(tab, "Gertrude")
  tab.click("Undo")
  expect count_heads(tab) == 8 and names_on_poster(tab) == ["Gertrude", "Gertrude"]
  name_beast(tab, "Trudy")
  expect tab.is_disabled("Undo")
  tab.click("Redo")
  expect tab.texts(css("#heads, #votes, #slashes")) == ["11", "11", "1"]
  tab.reload()
  expect names_on_poster(tab) == ["Trudy", "Trudy"]
  tab.click("Make a poster")
  tab.click("Save as SVG")
  expect tab.downloads().map(file => file.name) == ["Trudy.svg"]
}

test "a new beast has no name, and Undo and Redo bring each back with its own" {
  tab = open_page()
  name_beast(tab, "Trudy")
  tab.click("Surprise me")
  tab.click("Replace it")
  tab.click("Make a poster")
  expect tab.value("Name your beast") == ""
  expect tab.texts(css("#poster .name"))[0] == tab.attribute("Name your beast", "placeholder")
  tab.type("Name your beast", "Otto")
  tab.click("Close")
  tab.click("Undo")
  expect names_on_poster(tab) == ["Trudy", "Trudy"]
  tab.click("Redo")
  expect names_on_poster(tab) == ["Otto", "Otto"]
  name_beast(tab, "")
  tab.click("Surprise me")
  expect not tab.is_visible("Replace it")
}

test "a drawing keeps its name through strokes, and doesn't leave it to the next body" {
  tab = open_page()
  draw_body(tab)
  name_beast(tab, "Blob")
  stroke(tab, points([(0, 0), (0, -200)]))
  expect count_heads(tab) == 1 and names_on_poster(tab) == ["Blob", "Blob"]
  for button in ["Undo", "Undo", "Redo"] { tab.click(button) }
  expect names_on_poster(tab) == ["Blob", "Blob"]
  tab.click("Undo")
  settle()
  stroke(tab, points([(0, -60), (100, 10), (70, 70), (-70, 70), (-100, 10)]))
  expect names_on_poster(tab) == ["", "The Headless Hydra"]
}

test "with no name but spaces, the poster has the suggested one, which follows the vote" {
  tab = open_page_with(hydra_of("o"))
  name_beast(tab, "Otto")
  name_beast(tab, each("", "   ", "\u{a0}\u{3000}"))
  tab.reload()
  expect names_on_poster(tab) == ["", "The Great Pizza Hydra"]
  take_up(tab, "Pen")
  tap_head(tab, 0)
  expect names_on_poster(tab) == ["", "The Great Noodle Hydra"]
}

test "a name can be typed a key at a time, with its spaces, up to 40 characters" {
  tab = open_page()
  tab.click("Make a poster")
  tab.focus("Name your beast")
  for key in ["space", "a", "space", "b", "space"] { tab.press(key) }
  expect tab.value("Name your beast") == " a b " and tab.texts(css("#poster .name")) == ["a b"]
  for _ in 0..40 { tab.press("c") }
  expect tab.value("Name your beast") == " a b " + "c".repeat(35)
}

test "an open poster follows another tab's name, and its next beast" {
  (first, second) = (open_page(), open_page())
  first.click("Make a poster")
  first.type("Name your beast", "Trudy")
  name_beast(second, "Otto")
  expect first.value("Name your beast") == "Otto" and first.texts(css("#poster .name")) == ["Otto"]
  second.click("Draw your own")
  second.click("Replace it")
  expect first.value("Name your beast") == "" and first.is_disabled("Name your beast")
  expect first.texts(css("#poster .name")) == ["The Headless Hydra"]
}

test "naming the beast in another tab leaves this one's Undo and Redo" {
  (first, second) = (open_page(), open_page())
  tap_head(first, 3)
  tap_head(first, 0)
  first.click("Undo")
  name_beast(second, "Otto")
  expect first.is_enabled("Redo")
  first.click("Undo")
  expect count_heads(second) == 8 and names_on_poster(second) == ["Otto", "Otto"]
}

test "a change of mind that breaks a tie gives the poster and the card a new title" {
  var hydra = Hydra(square_body())
  for (lunch, turn) in [(Lunch.hero, -60), (:cake, 0), (:pizza, 60)] {
    hydra.sprout([], kinked(lunch, turn: turn))
  }

  tab = open_page_with(hydra)
  expect tab.texts(css(".ballot-box h2")) == ["A 3-way tie"]
  take_up(tab, "Pen")
  tap_head(tab, 1)
  expect news(tab) == "On second thought: Hercules."
  expect tab.texts(css(".ballot-box h2")) == ["Hercules for lunch"]
  expect names_on_poster(tab) == ["", "The Hero-Eating Hydra"]
  add_beast(tab)
  open_bestiary(tab)
  expect cards_shown(tab) == ["The Hero-Eating Hydra: 3 heads, 0 slashes"]
}
