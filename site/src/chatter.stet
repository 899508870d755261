// Speech bubbles. The heads take turns, unless one of them has the sword over it.
import ./aim
import ./animation
import ./game
import ./geometry { Point }
import ./hand
import ./remarks { plea, remarks }
import ./skeleton { head_radius }
import ./viewpoint

data Speech { head: Int, words: Text }

var speech: Speech? = none

task take_turns {
  run while game.heads > 0
  restart on game.battle

  // A head that the pen has just made, or talked round, speaks first.
  var next = if game.newest_head is some(route) { game.at_rest.find(route) } else { none }
  loop {
    @speech = none
    if next is none { await sleep(1.5s) }
    head = next.take() else next_speaker()
    lines = remarks(game.at_rest.bones[head].lunch)
    @speech = Speech { head, words: lines[Random.below(lines.size)] }
    await sleep(3.5s)
  }
}

// It's the highest of a few, since a bubble near the top hides less of the beast.
fn next_speaker() -> Int {
  heads = game.at_rest.heads()
  hopefuls = List.filled_by(1 + heads.size / 5, _ => heads[Random.below(heads.size)])
  hopefuls.min_by(head => game.at_rest.tip(head).y.to_int_clamped())
    else panic("there's at least one")
}

pub view Chatter() {
  live pleading = if hand.tool is :sword { aim.head } else { none }
  live shown = if @pleading is some(head) {
    Speech { head, words: plea(game.at_rest.bones[head].lunch) }
  } else {
    @speech
  }

  if @shown is some(said) and animation.limbs.get(said.head) is some(limb) {
    <Bubble key={said.words} words={said.words} at={limb.tip.origin}/>
  }
}

// It's HTML, so that it's the same size at any zoom. CSS works out where the viewBox puts a point.
view Bubble(words: Str, at: Point) {
  live width = viewpoint.shown.width()
  live height = viewpoint.shown.height()
  live offset = at.minus(viewpoint.shown.middle())
  live is_below = @offset.y < -0.38 * @height
  live down = @offset.y + 1.5 * (if @is_below { head_radius } else { -head_radius })

  <p
    class="bubble"
    class.below={@is_below}
    aria-hidden="true"
    style.left="calc(50% + {@offset.x / @width} * min(100cqw, {100.0 * @width / @height}cqh))"
    style.top="calc(50% + {@down / @height} * min(100cqh, {100.0 * @height / @width}cqw))"
    style.--tail="{(50.0 + 90.0 * @offset.x / @width).clamp(12.0, 88.0)}%"
  >
    {words}
  </p>
}
