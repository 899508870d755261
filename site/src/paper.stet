// The sheet of paper, where the beast is drawn and fought.
import extra/zoomable/buttons as zoom
import ./game
import ./hand
import ./picture { Beast }
import ./shapes { smooth_line, view_box }
import ./viewpoint

pub view Paper() {
  <div class="paper">
    <svg
      id="paper"
      class="with-{hand.tool.name}"
      viewBox={view_box(viewpoint.shown)}
      role="img"
      aria-label={
        if game.battle is none {
          "Blank paper"
        } else {
          "A hydra with {game.heads.with_noun("head", "heads")}"
        }
      }
      on.pointerdown={hand.press(event)}
      on.pointermove={hand.move(event)}
      on.pointerup={hand.lift(event)}
      on.pointercancel={hand.cancel(event)}
      on.wheel={hand.turn_wheel(event)}
      on.contextmenu.prevent={}
    >
      if game.battle is not none {
        <Beast name="paper" body={game.at_rest.body} bones={game.at_rest.bones} limbs={game.limbs}/>
      } else if hand.pen_trail.is_empty() {
        <BodyGuide/>
      }
      <path class="wet-ink" d={smooth_line(hand.pen_trail)}/>
      <path class="blade" d={smooth_line(hand.blade_trail)}/>
    </svg>
    <zoom.Buttons
      can_zoom_in={true}
      can_zoom_out={true}
      on.zoom={if value == 0.0 { viewpoint.show_all() } else { viewpoint.zoom(value) }}
    />
  </div>
}

view BodyGuide() {
  <g class="guide">
    <path d="M0-60c70-4 112 40 108 84s-58 62-112 60s-108-22-104-66s40-76 96-78"/>
    <text y="22">"a body goes here"</text>
  </g>
}
