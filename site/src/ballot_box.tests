import test_tabs { BrowserTab, css }
import ./lunch { Lunch }
import ./page_helpers { count_heads, open_page, tap_head }

with test_tabs

fn rows(tab: BrowserTab) -> Text { tab.texts(css(".ballot-box li")).join(", ") }

test "the vote follows the faces on the paper" {
  tab = open_page()
  expect rows(tab) == "Pizza 2, Hercules 2, Noodles 1, Salad 1, Sushi 1, Cake 1"
  expect tab.texts(css(".ballot-box h2")) == ["Pizza or Hercules?"]

  // The noodle lover shares its branch with the heads for sushi and cake, which are both tripled.
  tap_head(tab, 3)
  expect rows(tab) == "Sushi 3, Cake 3, Pizza 2, Hercules 2, Salad 1, Noodles 0"
  expect tab.texts(css(".ballot-box h2")) == ["Sushi or Cake?"]
  expect tab.texts(css(".ballot-box dd")) == ["11", "11", "1"]
  expect tab.attribute(css(".bar-pizza"), "style").map(style => style.contains("width: 66%"))
    == true
}

test "the votes add up to the faces that are drawn, slash after slash" {
  tab = open_page()
  for head in [4, 0, 2, 9, 1] {
    tap_head(tab, head)
    expect tab.texts(css("#votes, #heads")) == ["{count_heads(tab)}", "{count_heads(tab)}"]
    for lunch in Lunch.all {
      faces = tab.count(css("#paper .head[data-lunch={lunch.name}]"))
      expect tab.count(css("#paper use[href='#face-paper-0-{lunch.name}']")) == faces
      expect tab.texts(css(".ballot-box li")).has("{lunch.label} {faces}")
    }
  }
}
