// Everything that a button does.
import ./game
import ./hand
import ./rampage

pub type Command = take_pen | take_sword | draw_own | surprise | undo | redo | unleash | call_off | make_poster

pub type Overlay = poster

pub var overlay: Overlay? = none

pub fn close_overlay() { @overlay = none }

pub fn run(command: Command) {
  hand.interrupt()
  hand.leave()
  rampage.stop()
  match command {
    :take_pen => hand.pick_up(:pen)
    :take_sword => hand.pick_up(:sword)
    :draw_own => {
      game.clear_paper()
      hand.pick_up(:pen)
    }
    :surprise => {
      game.hatch_surprise()
      hand.pick_up(:sword)
    }
    :undo => game.step_back()
    :redo => game.step_forward()
    :unleash => {
      hand.pick_up(:sword)
      rampage.start()
    }
    :call_off => {}
    :make_poster => {
      game.stand_still()
      @overlay = :poster
    }
  }
}
