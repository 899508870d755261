// Steps that the bestiary's page tests share.
import test_tabs { BrowserTab, becomes_true, css }

// What each card says, without its buttons. The bestiary has to be open.
pub fn cards_shown(tab: BrowserTab) -> List<Text> {
  stories = tab.texts(css(".specimen > p"))
  names = tab.texts(css(".specimen h3"))
  List.filled_by(names.size, i => "{names[i]}: {stories[i]}")
}

pub fn shows_cards(tab: BrowserTab, cards: [Str]) -> Bool {
  becomes_true(30s, () => cards_shown(tab).join(" | ") == cards.join(" | "))
}

pub fn open_bestiary(tab: BrowserTab) {
  tab.click("Bestiary")
  expect becomes_true(30s, () => not tab.is_visible("Rounding up your beasts…"))
}

// Presses Add this beast in the open bestiary, and returns what the page says.
pub fn press_add(tab: BrowserTab) -> Text {
  tab.click("Add this beast")
  expect becomes_true(30s, () => tab.count(css(".gallery [aria-busy=true]")) == 0)
  tab.texts(css(".gallery .notice")).join("")
}

pub fn add_beast(tab: BrowserTab) {
  open_bestiary(tab)
  expect press_add(tab) == "The beast has been added."
  tab.click("Close")
}

// Presses Add it and replace, and returns the reason if that's refused.
pub fn add_and_replace(tab: BrowserTab) -> Text {
  tab.click("Add it and replace")
  expect becomes_true(30s, () => tab.count(css("dialog [aria-busy=true]")) == 0)
  tab.texts(css("dialog [role=alert]")).join("")
}

// A button on a card. The cards are numbered from 1, as they're shown.
pub fn on_card(number: Int, button: Str) -> Text {
  css(".specimen:nth-child({number}) button", text: button)
}

pub fn press_on_card(tab: BrowserTab, number: Int, button: Str) {
  open_bestiary(tab)
  tab.click(on_card(number, button))
}
