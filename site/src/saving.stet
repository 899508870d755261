// Keeps the beast in the browser, and tells the game what other tabs have saved there.
import browser
import json
import storage
import ./game
import ./named_beast { NamedBeast }
import ./stock

const save_key = "hydra-pen"
const first_seed = 1

live slot = storage.slot(
  save_key,
  stock.beast_from(first_seed),
  to_text: NamedBeast.text,
  on.outside_change: hear_of_change(),
)

// It's the first ready-made beast if nothing that can be read is saved.
pub fn load() -> NamedBeast { @slot.value }

// This tab's latest save, until another tab is known to have saved after it.
data OwnSave { text: Text, gives_way: Bool = false }

var own_save: OwnSave? = none

pub fn save(take beast: NamedBeast) {
  @slot.set(beast)
  @own_save = Storage.get(:local, save_key).map(text => OwnSave { text })
}

// If the save that was just made turns out to have written over another tab's, theirs comes back.
pub fn give_way_in_a_clash() {
  if edit @own_save is some(own) { own.gives_way = true }
}

// Takes in any change by another tab that this one hasn't heard of yet.
pub fn catch_up() { @slot.read_again() }

fn hear_of_change() {
  @own_save = none
  game.follow_other_tab(@slot.value)
}

// A browser has no lock on a save, and a busy tab can't see another's. So this tab can write over
// one, even just after catching up. The slot only reads what's there now, but the event still has
// what was lost.
task watch_for_clashes {
  window.on_storage(event => {
    if event.key == save_key { mend_any_clash(event.new_value, event.old_value) }
  })

  await until false
}

// Another tab saved `text` in place of `replaced`. It's a clash if this tab then wrote over that.
fn mend_any_clash(text: Text?, replaced: Text?) {
  catch_up()

  // A save that replaced ours came after it. Catching up misses that if the other tab has since
  // put the same text back, as by a slash and an Undo.
  if replaced == @own_save?.text { @own_save = none }
  own = @own_save else return

  // If both tabs saved the same beast, nothing was lost.
  if text == own.text { return }
  theirs = json.try_decode<NamedBeast>(text else return) else return
  if own.gives_way { game.give_way_to(theirs) } else { game.leave_one_undo_to(theirs) }
}
