// The beast that's on the paper, with its Undo and Redo. Every change to it goes through here.
import ./animation
import ./battle { Battle }
import ./caption { Caption }
import ./hydra { Hydra }
import ./named_beast { NamedBeast }
import ./narrator { News }
import ./neck { Stroke }
import ./saving
import ./skeleton { Figure }
import ./sketchbook { Sketchbook }
import ./stock
import ./vote

var book = Sketchbook(saving.load())

// It's none while the paper is blank.
pub live battle = @book.battle()
pub live name = @book.name()
pub live can_undo = @book.can_undo()
pub live can_redo = @book.can_redo()

// It goes up at every change to the beast.
pub var edition = 0

// A route only names a head in the edition that it's from. In a later one, it might name another.
pub data Head { route: List<Int>, edition: Int }

pub fn head_of(bone: Int) -> Head {
  Head { route: @at_rest.bones[bone].route, edition: @edition }
}

// The head that the pen has just drawn or talked round.
pub var newest_head: List<Int>? = none

// What the line under the paper says of the latest stroke or slash.
pub var news: News? = none

pub live at_rest = if @battle is some(battle) { Figure.at_rest(battle.hydra) } else { Figure {} }
pub live heads = if @battle is some(battle) { vote.count_heads(battle.hydra.necks) } else { 0 }

pub live standings = if @battle is some(battle) {
  vote.standings(battle.hydra.necks)
} else {
  vote.standings([])
}

pub fn beast() -> NamedBeast { NamedBeast { battle: @battle, name: @name } }

pub fn announce(take news: News) { @news = news }

pub fn forget_news() { @news = none }

pub fn is_own() -> Bool { @book.is_own() }

pub fn clear_paper() { begin(NamedBeast {}) }

pub fn hatch_surprise() { begin(stock.beast_from(Random.below(1_000_000_000))) }

pub fn open(take opened: NamedBeast) { begin(opened) }

pub fn begin_with_body(take body: Stroke) {
  begin(NamedBeast { battle: Battle { hydra: Hydra(body), is_drawn: true } })
}

fn begin(take next: NamedBeast) {
  @book.begin(next)
  forget_previous_beast()
  animation.start_hatching()
  save()
}

// Every slash, neck and change of mind comes through here.
pub fn commit(take battle: Battle, is_new_step: Bool = true, take newest_head: List<Int>? = none) {
  @book.change(battle, is_new_step: is_new_step)
  @edition += 1
  @newest_head = newest_head
  save()
}

fn save() { saving.save(beast()) }

pub fn rename(take name: Caption) {
  saving.catch_up()
  @book.rename(name)
  @edition += 1
  save()
}

pub fn step_back() {
  saving.catch_up()
  if @book.undo() { forget_previous_beast() }
  save()
}

pub fn step_forward() {
  saving.catch_up()
  if @book.redo() { forget_previous_beast() }
  save()
}

// Catches up, and says whether the beast is still as it was in that edition.
pub fn is_still(edition: Int) -> Bool {
  saving.catch_up()
  @edition == edition
}

// Undo would erase the other tab's work, so the history goes, unless that work is only a name.
pub fn follow_other_tab(theirs: NamedBeast) {
  if theirs.battle == @battle {
    @book.rename(theirs.name)
    @edition += 1
  } else {
    @book = Sketchbook(theirs)
    forget_previous_beast()
  }
}

// This tab wrote over another's beast. Its own stays, and theirs is the only step for Undo.
pub fn leave_one_undo_to(take theirs: NamedBeast) {
  @book.leave_one_undo_to(theirs)
  @edition += 1
}

// This tab wrote over another's beast. Theirs comes back, and its own is the only step for Undo.
pub fn give_way_to(take theirs: NamedBeast) {
  own = beast()
  @book = Sketchbook(theirs)
  @book.leave_one_undo_to(own)
  forget_previous_beast()
  save()
}

// The beast has been swapped whole, and not slashed or drawn on. So none of the routes, movements
// and news that belonged to the one before can be carried over.
fn forget_previous_beast() {
  @edition += 1
  @newest_head = none
  animation.start_full_grown()
  @news = none
}
