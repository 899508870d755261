import test_tabs { becomes_true, css }
import ./player { open_page, tap_head }

with test_tabs

test "the poster shows the beast, its story and its vote" {
  tab = open_page()
  tap_head(tab, 3)
  tab.click("Make a poster")
  expect tab.count(css("#poster .head")) == 11
  expect tab.texts(css("#poster :is(.name, .story, .verdict)"))
    == ["The Undecided Hydra", "11 heads, after 1 slash", "Sushi or Cake?"]
  expect tab.texts(css("#poster .result text")).join(" ")
    == "3 Sushi 3 Cake 2 Pizza 2 Hercules 1 Salad 0 Noodles"
  tab.click("Close")
  expect tab.count(css("#poster")) == 0
}

test "it's saved as an SVG file, whatever the beast is called" {
  tab = open_page()
  tab.click("Make a poster")
  tab.type("Name your beast", " Fish & <Chips> ")
  tab.click("Save as SVG")
  [file] = tab.downloads() else panic("one file is saved")
  expect file.name.ends_with(".svg") and file.text().contains(`xmlns="http://www.w3.org/2000/svg"`)
  expect file.text().contains(">Fish &amp; &lt;Chips&gt;<")
  expect file.text().split_text("data-lunch=").list().size == 8 + 1
}

test "it's saved as a PNG file of 2800 by 2400 pixels" {
  tab = open_page()
  tab.click("Make a poster")
  tab.click("Save as PNG")
  expect becomes_true(30s, () => tab.downloads().size == 1)
  file = tab.downloads()[0]
  expect file.name == "The Undecided Hydra.png"
  expect file.body.be32(16) == 2800 and file.body.be32(20) == 2400 and file.body.size > 100_000
}

// A word processor puts this character on the clipboard for a line break.
test "a name that's pasted with a vertical tab in it still makes both posters" {
  tab = open_page()
  tab.click("Make a poster")
  tab.paste("Name your beast", "Big\u{b}Bert")
  tab.click("Save as SVG")
  tab.click("Save as PNG")
  expect becomes_true(30s, () => tab.downloads().size == 2)
  expect tab.downloads()[0].text().contains(">Big Bert<")
}

test "copies that are still sprouting are full grown on the poster, and Hercules stops for it" {
  tab = open_page()
  tab.click("Unleash Hercules")
  tab.click("Make a poster")
  expect tab.count(css(`#poster .head:not([transform$="scale(1.00)"])`)) == 0
  player.settle()
  expect tab.texts(css("#poster .story"))[0].ends_with("after 1 slash")
}

test "blank paper makes no poster" {
  tab = open_page()
  tab.click("Draw your own")
  expect tab.is_disabled("Make a poster")
}
