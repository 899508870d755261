// Everything that a button or a shortcut does.
import widgets/shortcuts
import ./animation
import ./bestiary
import ./game
import ./hand
import ./question
import ./rampage
import ./saving
import ./sketchbook { Sketchbook }
import ./viewpoint

pub type Command =
  | take_pen
  | take_sword
  | replace(Replacement)
  | undo
  | redo
  | unleash
  | call_off
  | make_poster
  | show_bestiary
  | show_help

pub type Overlay = poster | bestiary | help

// The four buttons that put another beast on the paper, or clear it.
pub type Replacement = draw_own | surprise | open_card(id: Text) | open_doodle(id: Text)

fn Replacement.is_available(self) -> Bool {
  match self {
    :draw_own | :surprise => true
    :open_card(id) | :open_doodle(id) => bestiary.beast_on(id) is not none
  }
}

pub const keys: List<shortcuts.Command<Command>> = [
  shortcuts.Command { id: :take_pen, label: "Take the pen", keys: "p" },
  shortcuts.Command { id: :take_sword, label: "Take the sword", keys: "s" },
  shortcuts.Command { id: :undo, label: "Undo", keys: "mod+z" },
  shortcuts.Command { id: :redo, label: "Redo", keys: "mod+shift+z" },
  shortcuts.Command { id: :show_help, label: "Show this help", keys: "?" },
]

pub var overlay: Overlay? = none

// What the doodler has asked for, while it has to wait.
var wanted: Replacement? = none

pub fn close_overlay() {
  keep_beast()
  @overlay = none
}

pub fn keep_beast() { offer_to_replace.stop() }

pub fn run(command: Command) {
  hand.interrupt()
  hand.leave()
  rampage.stop()
  keep_beast()
  body_before = copy game.at_rest.body
  match command {
    :take_pen => hand.pick_up(:pen)
    :take_sword => hand.pick_up(:sword)
    :replace(replacement) => offer_to_replace(replacement)
    :undo => game.step_back()
    :redo => game.step_forward()
    :unleash => {
      hand.pick_up(:sword)
      rampage.start()
    }
    :call_off => {}
    :make_poster => {
      animation.stand_still()
      @overlay = :poster
    }
    :show_bestiary => {
      bestiary.forget_notice()
      bestiary.refresh()
      @overlay = :bestiary
    }
    :show_help => @overlay = :help
  }

  // A view that was chosen for one beast may not suit another.
  if game.at_rest.body != body_before { viewpoint.show_all() }
}

action offer_to_replace(replacement: Replacement) {
  skip if running

  saving.catch_up()
  if game.is_own() {
    beast = game.beast()
    edition = copy game.edition
    @wanted = replacement
    on_exit(() => {
      @wanted = none
      question.close()
    })

    // An added beast is read back from its card before it's replaced.
    while not await bestiary.can_bring_back(beast) {
      if await question.ask() is :replace { break }
      bestiary.add(beast)
      await until not bestiary.add.running
    }

    if not game.is_still(edition) { return }
  }

  replace_beast(replacement)
}

// The question is about the beast as it was, so it goes if another tab changes that.
task stop_offer_if_beast_changes {
  restart on game.edition

  offer_to_replace.stop()
}

// It also goes if another tab removes the card that was to be opened.
task stop_offer_if_card_goes {
  run while @wanted is some(replacement) and not replacement.is_available()

  offer_to_replace.stop()
}

fn replace_beast(replacement: Replacement) {
  // Draw your own and Surprise me begin a beast of their own, which has no name.
  spec is_new = replacement is :draw_own | :surprise
  claim if is_new { Sketchbook.begin called and Sketchbook.rename never called }
  claim before Sketchbook.begin(_, beast) {
    if is_new { beast.name == "" }
  }

  match replacement {
    :draw_own => {
      game.clear_paper()
      hand.pick_up(:pen)
    }
    :surprise => {
      game.hatch_surprise()
      hand.pick_up(:sword)
    }
    :open_card(id) => {
      game.open((bestiary.beast_on(id) else return).value)
      hand.pick_up(:sword)
    }
    :open_doodle(id) => {
      game.open(bestiary.beast_on(id)?.doodle() else return)
      hand.pick_up(:pen)
    }
  }

  @overlay = none
}
