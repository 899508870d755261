import test_tabs { BrowserTab, becomes_true, css }
import ./bestiary_helpers { add_and_replace, add_beast, cards_shown, open_bestiary, press_on_card }
import ./page_helpers { is_asking, name_beast, names_on_poster, open_page, saved, store_save }

with test_tabs

fn press(tab: BrowserTab, button: Str) {
  if button.starts_with("Open") { press_on_card(tab, 1, button) } else { tab.click(button) }
}

// The paper has Otto, and the one card has the same beast as Ida.
fn open_with_otto() -> BrowserTab {
  tab = open_page()
  tab.click("Unleash Hercules")
  name_beast(tab, "Ida")
  add_beast(tab)
  name_beast(tab, "Otto")
  tab
}

test "each of the four buttons can add the beast first, and then doesn't ask about it" {
  set_time_limit(120s)
  button = each("Draw your own", "Surprise me", "Open", "Open its doodle")
  tab = open_with_otto()
  otto = saved(tab)
  press(tab, button)
  expect is_asking(tab) and tab.is_focused("Keep it")
  expect add_and_replace(tab) == "" and saved(tab) != otto and tab.count(css("dialog")) == 0
  tab.click("Undo")
  tab.reload()
  expect saved(tab) == otto
  press(tab, button)
  expect not is_asking(tab) and tab.is_enabled("Undo")
  open_bestiary(tab)
  expect cards_shown(tab).map(card => card.cut(':').0) == ["Otto", "Ida"]
}

test "if the beast can't be stored, the question says so and nothing is replaced" {
  tab = open_with_otto()
  otto = saved(tab)
  tab.set_storage_full(true)
  tab.click("Surprise me")
  expect add_and_replace(tab).starts_with("This browser couldn't store the beast.")
  expect saved(tab) == otto and tab.is_focused("Add it and replace")
  tab.click("Keep it")
  expect names_on_poster(tab)[0] == "Otto"
  tab.set_storage_full(false)
  tab.click("Surprise me")
  expect is_asking(tab) and tab.count(css("dialog [role=alert]")) == 0
  expect add_and_replace(tab) == "" and saved(tab) != otto
}

test "if another tab has just added the beast, its card will do" {
  (first, second) = (open_with_otto(), open_page())
  first.click("Draw your own")
  add_beast(second)
  expect add_and_replace(first) == "" and first.is_disabled("Make a poster")
  open_bestiary(first)
  expect cards_shown(first).size == 2
}

test "a beast is asked about again once another tab has let its card go" {
  (first, second) = (open_with_otto(), open_page())
  add_beast(first)
  press_on_card(second, 1, "Let it go")
  second.click("Yes, let it go")
  first.click("Surprise me")
  expect becomes_true(30s, () => is_asking(first))
}

test "nothing is replaced if another tab has changed the beast, even before this one hears" {
  tab = open_with_otto()
  theirs = (saved(tab) else "").replace("Otto", "Trudy")
  tab.click("Surprise me")
  store_save(tab, theirs, is_heard: false)
  tab.click(each("Replace it", "Add it and replace"))
  expect becomes_true(30s, () => not is_asking(tab))
  expect saved(tab) == theirs and names_on_poster(tab)[0] == "Trudy"
}
