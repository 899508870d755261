// The cards that the browser keeps. Each is a file of its own, which is written once and never
// changed, so nothing that happens to one card can spoil another.
import browser
import page
import storage
import widgets/dialog
import ./cards { Card, Objection, newest_first, next_id, objection_to }
import ./named_beast { NamedBeast }
import ./narrator { News }

const folder = "bestiary/"

// Nothing is read until it's wanted, so a full bestiary doesn't hold up the paper.
pub type Shelf = unread | unavailable | ready

pub var shelf = Shelf.unread
pub var cards = List<Card>()
pub var notice: News? = none

// What each card was read from, by its id. A card is only parsed again if that has changed.
var sources = Map<Text, Text>()

// The id of the card that the doodler is being asked about.
var leaving: Text? = none

live other_tabs = storage.watch(folder, on.outside_change: follow_other_tab())

fn follow_other_tab() {
  if @shelf is not :unread or refresh.running { refresh() }
}

pub action refresh() {
  restart if running

  files = await Storage.files(folder)
  var found = List<Card>(), texts = Map<Text, Text>()
  for (file_key, file) in files else [] {
    id = file_key[folder.size..]
    text = await Files.read_text(file) else ""
    found.push(known_card(id, text) else Card.read(id, text))
    texts[id] = text
  }

  (@cards, @sources) = (newest_first(found), texts)
  @shelf = if files is none { :unavailable } else { :ready }
}

fn known_card(id: Str, text: Str) -> Card? {
  if @sources.get(id) != text { return none }
  @cards.first_where(card => card.id == id)
}

// Whatever is decided from the cards is decided after this, in case another tab's news was missed.
fn catch_up() {
  refresh()
  await until not refresh.running
}

pub fn can_bring_back(beast: NamedBeast) -> Bool {
  claim if result { cards.is_kept_on(beast: beast) returned true }

  await catch_up()
  cards.is_kept_on(@cards, beast)
}

fn has_card(id: Str) -> Bool { @cards.any(card => card.id == id) }

// It's none if the card has gone, or can't be read.
pub fn beast_on(id: Str) -> Frozen<NamedBeast>? { @cards.first_where(card => card.id == id)?.beast }

pub fn forget_notice() { @notice = none }

// Tabs take turns to add, so that two can't both take the last place or add the same beast.
pub action add(beast: NamedBeast) {
  queue if running

  @notice = none

  // A browser only has locks for a page that it got securely.
  if not window.is_secure_context { return await add_in_turn(beast) }
  _ = await navigator.locks.request(folder, _ => await add_in_turn(beast)) catch _ {
    @notice = narrator.not_added(:not_stored)
    return
  }
}

fn add_in_turn(beast: NamedBeast) {
  @notice = if await store(beast) is some(objection) {
    narrator.not_added(objection)
  } else {
    narrator.added()
  }
}

fn store(beast: NamedBeast) -> Objection? {
  require beast.battle is not none

  await catch_up()
  if @shelf is :unavailable { return :not_stored }
  if objection_to(beast, @cards) is some(objection) { return objection }
  file = Files.from_bytes("card.json", "application/json", beast.text())
  is_stored = await Storage.set_file(folder + next_id(@cards, page.uuid()), file)
  await catch_up()
  if is_stored { none } else { :not_stored }
}

// `title` is what the question calls the card.
pub action offer_to_let_go(id: Text, title: Text) {
  restart if running

  @leaving = id
  on_exit(() => @leaving = none)
  is_agreed = await dialog.confirm(
    "Let {title} go?",
    detail: "Its card will be gone for good. The paper stays as it is.",
    accept: "Yes, let it go",
    decline: "No, keep it",
    is_destructive: true,
  )

  if is_agreed { remove_card(id) }
}

// The question goes if another tab removes its card.
task stop_offer_to_let_go {
  run while @leaving is some(id) and not has_card(id)

  offer_to_let_go.stop()
}

action remove_card(id: Text) {
  overlap if running

  is_removed = await Storage.set_file(folder + id, none)
  @notice = if is_removed { none } else { narrator.not_removed() }
  refresh()
}
