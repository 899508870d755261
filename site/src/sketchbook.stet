// The beast that's on the paper, its name, and the steps that Undo and Redo go through.
import extra/undo
import ./battle { Battle }
import ./caption { Caption }
import ./named_beast { NamedBeast }

const most_undo_steps = 100

// A beast keeps its number, however it's slashed or drawn on. Blank paper has no battle.
data Step { battle: Battle?, number: Size }

// The names are listed by the beasts' numbers. They're outside the steps, so Undo can't change one.
pub type Sketchbook { now: Step, names: List<Caption>, history: undo.History<Step> }

pub fn Sketchbook.new(take beast: NamedBeast) -> Sketchbook {
  claim result.battle() == old beast.battle and result.name() == old beast.name

  NamedBeast { battle, name } = take beast
  Sketchbook {
    now: Step { battle, number: 0 },
    names: [name],
    history: undo.History<Step>.new(max_steps: most_undo_steps),
  }
}

pub fn Sketchbook.battle(self) -> Battle? { @now.battle }

// It's empty if the beast has no name.
pub fn Sketchbook.name(self) -> Caption { @names[@now.number] }

// Whether the beast is the doodler's own, so that replacing it would lose their work.
pub fn Sketchbook.is_own(self) -> Bool {
  @now.battle is some(battle) and (battle.is_drawn or not @name().is_empty())
}

pub fn Sketchbook.can_undo(self) -> Bool { @history.can_undo() }
pub fn Sketchbook.can_redo(self) -> Bool { @history.can_redo() }

// Puts another beast on the paper, or none.
pub fn Sketchbook.begin(edit self, take beast: NamedBeast) {
  claim @battle() == old beast.battle and @name() == old beast.name

  // It gets a number that no other beast has had, and the others keep their names.
  claim @now.number == (old @names).size and @names[..@now.number] == old @names

  NamedBeast { battle, name } = take beast
  if battle is not none or @now.battle is not none { @history.record(@now) }
  @now = Step { battle, number: @names.size }
  @names.push(name)
}

// The same beast has been slashed, drawn on or talked round.
pub fn Sketchbook.change(edit self, take battle: Battle, is_new_step: Bool = true) {
  claim @battle() == old battle
  claim @now.number == old @now.number and @names == old @names

  if is_new_step { @history.record(@now) }
  @now.battle = battle
}

pub fn Sketchbook.rename(edit self, take name: Caption) {
  claim @name() == old name

  // It changes no neck, vote or count, nothing for Undo or Redo, and no other beast's name.
  claim identical(self, Sketchbook { ..old self, names: @names })
  claim @names.size == (old @names).size
  claim every number, given in old @names { number == @now.number or @names[number] == given }

  @names[@now.number] = name
}

// Forgets every step, and lets one Undo bring this other beast instead.
pub fn Sketchbook.leave_one_undo_to(edit self, take beast: NamedBeast) {
  claim @now == old @now and @names == old @names + [old beast.name]

  NamedBeast { battle, name } = take beast
  @history.clear()
  @history.record(Step { battle, number: @names.size })
  @names.push(name)
}

// These return false if there's no step to take.
pub fn Sketchbook.undo(edit self) -> Bool {
  claim @names == old @names

  @history.undo(edit @now)
}

pub fn Sketchbook.redo(edit self) -> Bool {
  claim @names == old @names

  @history.redo(edit @now)
}
