// The sheet of paper, where the beast is drawn and fought.
import extra/zoomable/buttons as zoom
import ./game
import ./hand
import ./picture { Beast }
import ./shapes { smooth_line, view_box }
import ./viewpoint

pub view Paper() {
  <div class="paper">
    <svg
      id="paper"
      viewBox={view_box(viewpoint.shown)}
      role="img"
      aria-label="A hydra with {game.heads.with_noun("head", "heads")}"
      on.pointerdown={hand.press(event)}
      on.pointermove={hand.move(event)}
      on.pointerup={hand.lift(event)}
      on.pointercancel={hand.cancel(event)}
      on.wheel={hand.turn_wheel(event)}
      on.contextmenu.prevent={}
    >
      if game.battle is not none {
        <Beast name="paper" body={game.at_rest.body} bones={game.at_rest.bones} limbs={game.limbs}/>
      }
      <path class="blade" d={smooth_line(hand.blade_trail)}/>
    </svg>
    <zoom.Buttons
      can_zoom_in={true}
      can_zoom_out={true}
      on.zoom={if value == 0.0 { viewpoint.show_all() } else { viewpoint.zoom(value) }}
    />
  </div>
}
