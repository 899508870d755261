// The controls along the top of the paper.
import icons { Icon }
import ./commands { run }
import ./game
import ./hand
import ./rampage
import ./sword

pub view Toolbar() {
  <div class="tools">
    <div class="segmented" role="group" aria-label="Tool">
      <button aria-pressed={hand.tool is :pen} on.click={run(:take_pen)}>
        <Icon name={icons.pencil}/>"Pen"
      </button>
      <button
        aria-pressed={hand.tool is :sword}
        disabled={game.battle is none}
        on.click={run(:take_sword)}
      >
        <Icon name={icons.sword}/>"Sword"
      </button>
    </div>
    <CopiesPicker/>
    <button
      class="ghost hercules"
      disabled={game.heads == 0}
      on.click={run(if rampage.is_on { :call_off } else { :unleash })}
    >
      <Icon name={if rampage.is_on { icons.hand } else { icons.swords }}/>
      <span>
        if rampage.is_on { "Stop him" } else { "Unleash Hercules" }
      </span>
    </button>
    <div class="history">
      <button
        class="ghost icon"
        aria-label="Undo"
        data-tip="Undo"
        disabled={not game.can_undo}
        on.click={run(:undo)}
      >
        <Icon name={icons.undo_2}/>
      </button>
      <button
        class="ghost icon"
        aria-label="Redo"
        data-tip="Redo"
        disabled={not game.can_redo}
        on.click={run(:redo)}
      >
        <Icon name={icons.redo_2}/>
      </button>
    </div>
  </div>
}

view CopiesPicker() {
  <div class="copies" role="group" aria-label="Copies for each slash">
    <span>"Copies"</span>
    <div class="segmented">
      for count in 1..=3 {
        <button
          aria-label={count.with_noun("copy", "copies")}
          aria-pressed={sword.copies == count}
          on.click={sword.set_copies(count)}
        >
          "{count}"
        </button>
      }
    </div>
  </div>
}
