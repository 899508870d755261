// The sheet of paper, where the beast is drawn and fought.
import extra/zoomable/buttons as zoom
import ./aim
import ./animation
import ./chatter { Chatter }
import ./game
import ./geometry { Point }
import ./hand
import ./picture { Beast, PictureId }
import ./severed { FallingHeads }
import ./shapes { smooth_line, view_box }
import ./viewpoint

// Beyond this, repainting them all would keep the device busy for no reason.
const most_heads_that_nod = 40

pub view Paper() {
  live is_armed = hand.tool is :sword
  live are_golden = List.filled_by(
    animation.are_fresh.size,
    i => animation.are_fresh[i] or (@is_armed and aim.would_copy(i)),
  )

  <div class="paper">
    <svg
      id="paper"
      class="with-{hand.tool.name}"
      class.lively={game.heads <= most_heads_that_nod}
      viewBox={view_box(viewpoint.shown)}
      role="application"
      tabindex="0"
      aria-label={
        if game.battle is none {
          "Blank paper"
        } else {
          "A hydra with {game.heads.with_noun("head", "heads")}"
        }
      }
      on.pointerdown={hand.press(event)}
      on.pointermove={hand.move(event)}
      on.pointerup={hand.lift(event)}
      on.pointercancel={hand.cancel(event)}
      on.pointerleave={hand.leave()}
      on.keydown={hand.press_key(event)}
      on.blur={hand.leave()}
      on.wheel={hand.turn_wheel(event)}
      on.contextmenu.prevent={}
    >
      if game.battle is not none {
        <Beast
          id={PictureId { kind: "paper" }}
          body={game.at_rest.body}
          bones={game.at_rest.bones}
          limbs={animation.limbs}
          are_golden={@are_golden}
          scared={if @is_armed { aim.head } else { none }}
        />
        <Marks/>
      } else if hand.pen_trail.is_empty() {
        <BodyGuide/>
      }
      <FallingHeads/>
      <path class="wet-ink" d={smooth_line(hand.pen_trail)}/>
      <path class="blade" d={smooth_line(hand.blade_trail)}/>
    </svg>
    <Chatter/>
    <zoom.Buttons
      can_zoom_in={true}
      can_zoom_out={true}
      on.zoom={if value == 0.0 { viewpoint.show_all() } else { viewpoint.zoom(value) }}
    />
  </div>
}

// What the tool is about to do.
view Marks() {
  if aim.head is some(head) {
    <Ring class="target" at={animation.limbs[head].tip.origin} radius={36.0}/>
  }
  if hand.tool is :sword and aim.sprouting_joint is some(joint) {
    <Ring class="sprouting" at={animation.limbs[joint].tip.origin} radius={22.0}/>
  }
  if hand.nib is some(nib) { <Ring class="nib" at={nib} radius={9.0}/> }
}

view Ring(at: Point, radius: F64, ...circle) {<circle cx={at.x} cy={at.y} r={radius} .../>}

view BodyGuide() {
  <g class="guide">
    <path d="M0-60c70-4 112 40 108 84s-58 62-112 60s-108-22-104-66s40-76 96-78"/>
    <text y="22">"a body goes here"</text>
  </g>
}
