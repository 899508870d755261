import ./bracket_helpers { hydra_of }

type Move = clear | hatch | open | slash | slash_on | name | unname | undo | redo

// The model keeps every step in one list, each with its own copy of the name. It knows a beast by
// the move that made it.
data Page { battle: Battle?, made_by: Int, name: Text = "" }

test "every beast has the name that it was last given, whatever is undone or redone" (
  moves: [Move; 40],
) {
  first = Battle { hydra: hydra_of("o") }
  var book = Sketchbook(NamedBeast { battle: first, name: "First" })
  var pages: List<Page> = [Page { battle: first, made_by: -1, name: "First" }], at = 0
  for turn, move in moves {
    page = copy pages[at]

    // The count makes each step's battle unlike any other.
    battle = Battle { ..first, slashes: u32(turn + 1) }
    var next: Page? = none
    match move {
      :clear => {
        book.begin(NamedBeast {})
        if page.battle is not none { next = Page { battle: none, made_by: turn } }
      }
      :hatch => {
        book.begin(NamedBeast { battle })
        next = Page { battle, made_by: turn }
      }
      :open => {
        book.begin(NamedBeast { battle, name: "Card {turn}" })
        next = Page { battle, made_by: turn, name: "Card {turn}" }
      }
      :slash | :slash_on | :name | :unname if page.battle is none => {}
      :slash => {
        book.change(battle)
        next = Page { ..page, battle }
      }
      :slash_on => {
        book.change(battle, is_new_step: false)
        pages[at].battle = battle
      }
      :name | :unname => {
        name: Text = if move is :name { "Name {turn}" } else { "" }
        book.rename(name)
        for edit other in pages {
          if other.made_by == page.made_by { other.name = name }
        }
      }
      :undo => if book.undo() { at -= 1 }
      :redo => if book.redo() { at += 1 }
    }

    if next is some(added) {
      at += 1
      pages = pages[..at].list() + [added]
    }

    expect book.battle() == pages[at].battle and book.name() == pages[at].name
    expect book.can_undo() == (at > 0) and book.can_redo() == (at < pages.size - 1)
  }
}

test "a beast that's left one Undo away has its own name, and is the only step" {
  (first, theirs) = (Battle { hydra: hydra_of("o") }, Battle { hydra: hydra_of("oo") })
  var book = Sketchbook(NamedBeast { battle: first, name: "Otto" })
  for slashes in 1..=3 { book.change(Battle { ..first, slashes: u32(slashes) }) }
  _ = book.undo()
  book.leave_one_undo_to(NamedBeast { battle: theirs, name: "Ida" })
  expect not book.can_redo() and book.undo() and not book.can_undo()
  expect book.battle() == theirs and book.name() == "Ida"
  expect book.redo() and book.battle()?.slashes == 2 and book.name() == "Otto"
}

test "the last 100 steps can be undone, and the name outlasts them" {
  first = Battle { hydra: hydra_of("o") }
  var book = Sketchbook(NamedBeast { battle: first, name: "Otto" })
  for slashes in 1..=120 { book.change(Battle { ..first, slashes: u32(slashes) }) }
  while book.undo() {}
  expect book.battle()?.slashes == 20 and book.name() == "Otto"
}
