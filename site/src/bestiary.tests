import test_tabs { BrowserTab, css }
import ./battle { Battle }
import ./bestiary_helpers { add_beast, cards_shown, on_card, open_bestiary, press_add, shows_cards }
import ./bracket_helpers { hydra_of }
import ./caption
import ./lunch { Lunch }
import ./page_helpers {
  count_heads, name_beast, open_page, open_page_with, saved, store_beast, tap_head,
}

with test_tabs

fn named(name: Str) -> NamedBeast {
  NamedBeast { battle: Battle { hydra: hydra_of("o") }, name: caption.caption_of(name) }
}

// The first name's card is the oldest.
fn store_cards(tab: BrowserTab, names: [Str]) {
  for i, name in names { tab.store_file("{folder}{i + 1}_a", named(name).text()) }
}

test "an empty bestiary says what it's for, and blank paper can't be added" {
  tab = open_page()
  tab.click("Draw your own")
  open_bestiary(tab)
  expect tab.has_text(css("dialog"), "The bestiary is empty. It keeps the beasts that you add")
  expect tab.is_disabled("Add this beast") and tab.has_text(css("dialog"), "The paper is blank")
}

test "cards have their poster's name, a picture and their figures, newest first, after a reload" {
  tab = open_page()
  add_beast(tab)
  tap_head(tab, 3)
  name_beast(tab, "Otto")
  add_beast(tab)
  tab.reload()
  open_bestiary(tab)
  expect cards_shown(tab) == ["Otto: 11 heads, 1 slash", "The Undecided Hydra: 8 heads, 0 slashes"]
  expect [1, 2].map(n => tab.count(css(".specimen:nth-child({n}) .head"))) == [11, 8]
  expect press_add(tab) == "This beast is already in the bestiary." and cards_shown(tab).size == 2
}

test "adding leaves the paper, Undo and Redo, and nothing done there changes the card" {
  tab = open_page()
  tap_head(tab, 3)
  tap_head(tab, 0)
  tab.click("Undo")
  before = saved(tab)
  add_beast(tab)
  expect saved(tab) == before and tab.is_enabled("Redo")
  tab.click("Undo")
  name_beast(tab, "Otto")
  open_bestiary(tab)
  expect count_heads(tab) == 8 and cards_shown(tab) == ["The Undecided Hydra: 11 heads, 1 slash"]
}

test "a browser that stores nothing more gets no card, and the page says so" {
  tab = open_page()
  tab.set_storage_full(true)
  open_bestiary(tab)
  expect press_add(tab).starts_with("This browser couldn't store the beast.")
  expect cards_shown(tab) == []
  tab.set_storage_full(false)
  expect press_add(tab) == "The beast has been added." and cards_shown(tab).size == 1
}

test "a card that's damaged says so, keeps its place and spoils no other" {
  tab = open_page()
  store_cards(tab, ["Ida", "Otto", "Trudy"])
  open_bestiary(tab)
  whole = named("Otto").text()
  tab.store_file("{folder}2_a", each(concat([whole[..90]]), concat([[0xff, 0xfe]]), concat([""])))
  expect shows_cards(tab, [
    "Trudy: 1 head, 0 slashes",
    "This card can't be read: It takes up a place until you let it go.",
    "Ida: 1 head, 0 slashes",
  ])

  tab.reload()
  open_bestiary(tab)
  tab.click(on_card(1, "Open"))
  expect saved(tab) == named("Trudy").text()
  open_bestiary(tab)
  expect tab.texts(css(".specimen:nth-child(2) button")) == ["Let it go"]
  tab.click(on_card(2, "Let it go"))
  expect tab.is_visible("Let this unreadable card go?")
  tab.click("Yes, let it go")
  expect shows_cards(tab, ["Trudy: 1 head, 0 slashes", "Ida: 1 head, 0 slashes"])
}

test "what blank paper is saved as can't be read as a card" {
  tab = open_page()
  tab.store_file("{folder}1_a", `{"name":""}`)
  open_bestiary(tab)
  expect tab.texts(css(".specimen h3")) == ["This card can't be read"]
  expect tab.texts(css(".specimen button")) == ["Let it go"]
}

test "two tabs that add at once make one card, and both show it" {
  (first, second) = (open_page(), open_page())
  for tab in [first, second] { open_bestiary(tab) }
  for tab in [first, second] { tab.click("Add this beast") }
  for tab in [first, second] {
    expect shows_cards(tab, ["The Undecided Hydra: 8 heads, 0 slashes"])
  }
}

test "Let it go asks with the focus on no, and a yes removes that card alone" {
  tab = open_page()
  tap_head(tab, 3)
  tap_head(tab, 0)
  tab.click("Undo")
  before = saved(tab)
  store_cards(tab, ["Ida", "Trudy"])
  open_bestiary(tab)
  for key in ["enter", "escape"] {
    tab.press_in(on_card(1, "Let it go"), "enter")
    expect tab.is_visible("Let Trudy go?") and tab.is_focused("No, keep it")
    tab.press(key)
    expect cards_shown(tab).size == 2 and tab.is_focused(on_card(1, "Let it go"))
  }

  tab.press("enter")
  tab.press_in("Yes, let it go", "enter")
  expect shows_cards(tab, ["Ida: 1 head, 0 slashes"])

  // The keyboard is still in the bestiary.
  tab.press("tab")
  expect tab.count(css(".specimen :focus")) == 1
  tab.press("escape")
  expect saved(tab) == before
  expect tab.is_enabled("Undo") and tab.is_enabled("Redo")
  tab.reload()
  open_bestiary(tab)
  expect cards_shown(tab) == ["Ida: 1 head, 0 slashes"]
}

test "a question about a card stays while another tab adds, and closes if it removes that card" {
  (first, second) = (open_page(), open_page())
  for name in ["Ida", "Otto"] {
    name_beast(second, name)
    add_beast(second)
  }

  (ida, third) = ("Ida: 8 heads, 0 slashes", "Third: 8 heads, 0 slashes")
  open_bestiary(first)
  first.click(on_card(1, "Let it go"))
  name_beast(second, "Third")
  add_beast(second)
  open_bestiary(second)
  expect shows_cards(first, [third, "Otto: 8 heads, 0 slashes", ida])
  expect first.is_visible("Let Otto go?")
  first.click("Yes, let it go")
  for tab in [first, second] { expect shows_cards(tab, [third, ida]) }
  for tab in [first, second] { tab.click(on_card(2, "Let it go")) }
  expect first.is_visible("Let Ida go?")
  second.click("Yes, let it go")
  for tab in [first, second] { expect shows_cards(tab, [third]) }
  expect not first.is_visible("Let Ida go?")
}

test "a crowded beast's picture still has every neck and face" {
  tab = open_page_with(hydra_of("(ooo)".repeat(60)))
  add_beast(tab)
  open_bestiary(tab)
  expect (tab.attribute(css(".specimen .necks"), "d") else "").bytes.count(c => c == 'M') == 240
  faces = Lunch.all.map(lunch => {
    path = tab.attribute(css(".specimen .faces[stroke='{lunch.color}']"), "d") else ""
    path.bytes.count(c => c == 'M')
  })

  // Every fourth neck is a trunk, and those take the second, fourth and sixth dishes in turn.
  expect faces == [40, 20, 40, 20, 40, 20]
}

test "a card's picture has drawn faces up to 150 necks, and only dots above that" {
  set_time_limit(120s)
  tab = open_page_with(hydra_of("o".repeat(150)))
  add_beast(tab)
  store_beast(tab, hydra_of("o".repeat(151)))
  add_beast(tab)
  open_bestiary(tab)
  expect [1, 2].map(n => tab.count(css(".specimen:nth-child({n}) .head"))) == [0, 150]
  expect [1, 2].map(n => tab.count(css(".specimen:nth-child({n}) .faces"))) == [6, 0]
}
