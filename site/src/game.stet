// The beast that's on the paper, and everything that changes it.
import ./animation
import ./battle { Battle, Copies }
import ./caption { Caption }
import ./geometry { Point }
import ./hydra { Hydra, Refusal }
import ./named_beast { NamedBeast }
import ./narrator { News, Outcome }
import ./pen { Smudge }
import ./saving
import ./severed
import ./shapes { face_frame }
import ./skeleton { Figure }
import ./sketchbook { Sketchbook }
import ./stock
import ./vote

var book = Sketchbook(saving.load())

// It's none while the paper is blank.
pub live battle = @book.battle()
pub live name = @book.name()
pub live can_undo = @book.can_undo()
pub live can_redo = @book.can_redo()

// It goes up at every change to the beast.
pub var edition = 0

// A route only names a head in the edition that it's from. In a later one, it might name another.
pub data Head { route: List<Int>, edition: Int }

pub fn head_of(bone: Int) -> Head {
  Head { route: @at_rest.bones[bone].route, edition: @edition }
}

// A run of slashes that one Undo takes back. It's over once anything else changes the beast.
pub type Spree { edition: Int, has_cut: Bool = false }

pub fn new_spree() -> Spree { Spree { edition: @edition } }

pub var copies: Copies = 2
pub var newest_head: List<Int>? = none
pub var news: News? = none

pub live at_rest = if @battle is some(battle) { Figure.at_rest(battle.hydra) } else { Figure {} }
pub live heads = if @battle is some(battle) { vote.count_heads(battle.hydra.necks) } else { 0 }

pub live standings = if @battle is some(battle) {
  vote.standings(battle.hydra.necks)
} else {
  vote.standings([])
}

pub fn beast() -> NamedBeast { NamedBeast { battle: @battle, name: @name } }

pub fn set_copies(copies: Copies) { @copies = copies }

pub fn forget_news() { @news = none }

pub fn is_own() -> Bool { @book.is_own() }

pub fn clear_paper() { begin(NamedBeast {}) }

pub fn hatch_surprise() { begin(stock.beast_from(Random.below(1_000_000_000))) }

pub fn open(take opened: NamedBeast) { begin(opened) }

// Every slash, neck and change of mind comes through here.
fn commit(take battle: Battle, is_new_step: Bool = true) {
  @book.change(battle, is_new_step: is_new_step)
  @edition += 1
  @newest_head = none
  save()
}

fn save() { saving.save(beast()) }

pub fn rename(take name: Caption) {
  saving.catch_up()
  @book.rename(name)
  @edition += 1
  save()
}

pub fn step_back() {
  saving.catch_up()
  if @book.undo() { forget_previous_beast() }
  save()
}

pub fn step_forward() {
  saving.catch_up()
  if @book.redo() { forget_previous_beast() }
  save()
}

// Catches up, and says whether the beast is still as it was in that edition.
pub fn is_still(edition: Int) -> Bool {
  saving.catch_up()
  @edition == edition
}

// Undo would erase the other tab's work, so the history goes, unless that work is only a name.
pub fn follow_other_tab(theirs: NamedBeast) {
  if theirs.battle == @battle {
    @book.rename(theirs.name)
    @edition += 1
  } else {
    @book = Sketchbook(theirs)
    forget_previous_beast()
  }
}

// This tab wrote over another's beast. Its own stays, and theirs is the only step for Undo.
pub fn leave_one_undo_to(take theirs: NamedBeast) {
  @book.leave_one_undo_to(theirs)
  @edition += 1
}

// This tab wrote over another's beast. Theirs comes back, and its own is the only step for Undo.
pub fn give_way_to(take theirs: NamedBeast) {
  own = beast()
  @book = Sketchbook(theirs)
  @book.leave_one_undo_to(own)
  forget_previous_beast()
  save()
}

// The beast has been swapped whole, and not slashed or drawn on. So none of the routes, movements
// and news that belonged to the one before can be carried over.
fn forget_previous_beast() {
  @edition += 1
  @newest_head = none
  animation.start_full_grown()
  @news = none
}

fn begin(take next: NamedBeast) {
  @book.begin(next)
  forget_previous_beast()
  animation.start_hatching()
  save()
}

fn news_of(refusal: Refusal) -> News {
  match refusal {
    :paper_is_full => narrator.paper_is_full()
    :too_many_joints => narrator.too_many_joints()
    :no_such_neck => panic("the pen only names necks that are on the paper")
  }
}

// The first stroke is the body, and the rest are necks.
pub fn draw(trail: [Point], slack: F64) {
  // Drawing names nothing, though catching up may bring a name from another tab.
  claim never uses Sketchbook.rename except [follow_other_tab]

  saving.catch_up()
  @news = none
  add_stroke(trail, slack) catch problem {
    @news = match problem {
      Smudge(smudge) => narrator.smudged(smudge)
      Refusal(refusal) => news_of(refusal)
    }
  }
}

fn add_stroke(trail: [Point], slack: F64) {
  // A newly drawn body begins a beast of its own, which has no name.
  claim after pen.body_from(_) returned _ { Sketchbook.begin called }
  claim before Sketchbook.begin(_, given) { given.name == "" }
  claim Sketchbook.rename never called

  var next = @battle else {
    body = pen.body_from(trail)
    return begin(NamedBeast { battle: Battle { hydra: Hydra(body), is_drawn: true } })
  }

  // A new head picks one of the three least popular dishes, which keeps the vote lively.
  lunch = @standings[@standings.size - 1 - Random.below(3)].lunch
  head = next.draw_neck(animation.figure(), trail, slack, lunch)
  commit(next)
  animation.follow_new_neck(head)
  @newest_head = head
}

pub fn change_mind(head: Head) {
  if not is_still(head.edition) { return }
  var next = @battle else return
  lunch = pen.change_mind(edit next.hydra, head.route) catch _ {
    panic("a new opinion takes no room")
  }

  commit(next)
  @newest_head = head.route
  @news = narrator.changed_mind(lunch)
}

// How many copies would grow if this head were cut off.
pub fn copies_for(head: [Int]) -> Size {
  current = @battle else panic("blank paper has no heads")
  current.hydra.count_copies(head, @copies) catch _ { panic("the head is on the beast") }
}

// A slash that's a step for Undo by itself.
pub fn slash_one(head: Head) {
  var spree = Spree { edition: head.edition }
  _ = slash(head.route, edit spree)
}

// Cuts nothing, and returns none, if something else has changed the beast during the spree.
pub fn slash(head: [Int], edit spree: Spree) -> Outcome? {
  if not is_still(spree.edition) { return none }
  var next = try @battle
  grown = copies_for(head)
  next.slash(head, @copies) catch _ { panic("any head can be cut off") }
  if @at_rest.find(head) is some(bone) {
    severed.drop_head(
      @at_rest.bones[bone].lunch,
      face_frame(@at_rest.bones[bone], animation.limbs[bone]),
    )
  }

  (bones_before, heads_before) = (copy @at_rest.bones, @heads)
  commit(next, is_new_step: not spree.has_cut)
  spree = Spree { ..spree, edition: @edition, has_cut: true }
  animation.follow_cut(bones_before, head)
  outcome = Outcome {
    depth: head.size,
    chosen: @copies,
    copies: grown,
    heads_before,
    heads_after: @heads,
  }

  @news = outcome.report()
  outcome
}
