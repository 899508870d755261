// Hercules takes the sword, and hacks at random until he wins or a slash is short of room.
import ./game
import ./saving
import ./sword

pub var is_on = false

task hack {
  run while @is_on

  var spree = sword.new_spree()
  while game.heads > 0 {
    heads = game.at_rest.heads()
    head = copy game.at_rest.bones[heads[Random.below(heads.size)]].route
    outcome = sword.slash(head, edit spree) else break

    // He hacks unattended, so whatever someone does in another tab matters more.
    saving.give_way_in_a_clash()
    if outcome.is_short_of_room() { break }
    await sleep(550ms)
  }

  @is_on = false
}

pub fn start() { @is_on = true }

pub fn stop() { @is_on = false }
