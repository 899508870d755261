// The beast that's on the paper, and everything that changes it.
import ./battle { Battle, Copies }
import ./jostle { Jostle }
import ./narrator { News, Outcome }
import ./skeleton { Figure }
import ./stock
import ./vote

const first_seed = 1

// It's none while the paper is blank.
pub var battle: Battle? = Battle { hydra: stock.hydra_from(first_seed) }
pub var copies: Copies = 2
pub var news: News? = none

pub live at_rest = if @battle is some(battle) { Figure.at_rest(battle.hydra) } else { Figure {} }
var jostle = Jostle.hatching(@at_rest.bones)
pub live limbs = @jostle.limbs(@at_rest.bones)
pub live heads = if @battle is some(battle) { vote.count_heads(battle.hydra.necks) } else { 0 }

pub live standings = if @battle is some(battle) {
  vote.standings(battle.hydra.necks)
} else {
  vote.standings([])
}

// The beast as it's drawn at this moment.
pub fn figure() -> Figure {
  Figure { body: @at_rest.body, bones: @at_rest.bones, limbs: @limbs }
}

pub fn wants_stillness() -> Bool { Window.matches_media("(prefers-reduced-motion: reduce)") }

task animate {
  run while @jostle.is_moving()

  if wants_stillness() { @jostle.settle(@at_rest.bones) }
  var last_frame = await Window.next_frame()
  loop {
    now = await Window.next_frame()
    @jostle.advance(@at_rest.bones, (now - last_frame).clamp(1.0, 100.0) / 1000.0)
    last_frame = now
  }
}

pub fn set_copies(copies: Copies) { @copies = copies }

// Returns false if the head stayed on.
pub fn slash(head: [Int]) -> Bool {
  var next = @battle else return false
  next.slash(head, @copies) catch refusal {
    if refusal is :paper_is_full { @news = narrator.paper_is_full() }
    return false
  }

  (bones_before, heads_before) = (copy @at_rest.bones, @heads)
  @battle = next
  @jostle = @jostle.after_cut(bones_before, @at_rest.bones, head)
  @news = Outcome { depth: head.size, copies: @copies, heads_before, heads_after: @heads }.report()
  true
}
