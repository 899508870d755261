import icons { Icon }
import widgets/dialog
import widgets/shortcuts
import widgets/tooltips { Tooltips }
import ./aim
import ./ballot_box { BallotBox }
import ./battle { Battle }
import ./bestiary
import ./cards
import ./commands { run }
import ./drawing
import ./gallery { Gallery }
import ./game
import ./hand
import ./help { Help }
import ./hydra { Hydra }
import ./narrator { News }
import ./paper { Paper }
import ./pen
import ./print_shop { PrintShop }
import ./question { Question }
import ./saving
import ./sketchbook { Sketchbook }
import ./stock
import ./sword
import ./toolbar { Toolbar }

// No handler goes round the functions whose claims give the rules of the sword and the pen.
claim never uses Hydra.slash except [Battle.slash, Battle.heads_after_slash]
claim never uses Hydra.redraw except [pen.draw_neck, pen.change_mind]
claim never uses Hydra.sprout except [pen.draw_neck, stock.hydra_from]
claim never uses pen.draw_neck except [Battle.draw_neck]

// The doodler's own beast is only replaced after a yes, or if the bestiary can bring it back, and
// there's no way round that.
claim before commands.replace_beast(_) {
  game.is_own returned false
    or question.ask returned :replace
    or bestiary.can_bring_back returned true
}

claim never uses game.clear_paper except [commands.replace_beast]
claim never uses game.hatch_surprise except [commands.replace_beast]
claim never uses game.open except [commands.replace_beast]

claim never uses Sketchbook.begin except [
  game.clear_paper,
  game.hatch_surprise,
  game.open,
  drawing.add_stroke,
]

// Only the sword and the pen change the beast, and only another tab's save takes its place.
claim never uses game.commit except [sword.slash, drawing.add_stroke, drawing.change_mind]
claim never uses game.follow_other_tab except [saving.hear_of_change]
claim never uses game.leave_one_undo_to except [saving.mend_any_clash]
claim never uses game.give_way_to except [saving.mend_any_clash]
claim never uses saving.save except [game.save]

// Nothing is saved without first taking in what another tab has saved.
claim before saving.save(_) { saving.catch_up called }

// A card is only removed after a yes, and only written if there's no objection to it.
claim before Storage.set_file(_, file) {
  if file is none { dialog.confirm returned true } else { cards.objection_to returned none }
}

view Page() {
  var listener = shortcuts.Listener()

  <div
    class="app light"
    on.keydown={if @listener.press(event, commands.keys) is some(command) { run(command) }}
  >
    <Masthead/>
    <main>
      <section class="sheet" aria-label="The beast"><Toolbar/><Paper/><NewsLine/></section>
      <BallotBox/>
    </main>
    match commands.overlay {
      some(:poster) => <PrintShop on.close={commands.close_overlay()}/>
      some(:bestiary) => <Gallery on.close={commands.close_overlay()}/>
      some(:help) => <Help on.close={commands.close_overlay()}/>
      none => {}
    }
    if question.is_open { <Question on.keep={commands.keep_beast()}/> }
    <dialog.ConfirmDialog/>
    <Tooltips/>
  </div>
}

view Masthead() {
  <header>
    <hgroup>
      <h1>"The Hydra Pen"</h1>
      <p>"Doodle a beast. Cut off a head. Regret it."</p>
    </hgroup>
    <button
      class="ghost icon"
      aria-label="How it works"
      data-tip="How it works"
      on.click={run(:show_help)}
    >
      <Icon name={icons.circle_question_mark}/>
    </button>
    <button class="collection" on.click={run(:show_bestiary)}>
      <Icon name={icons.book_open}/>"Bestiary"
    </button>
    <div class="actions">
      <button class="primary" on.click={run(:replace(:draw_own))}>
        <Icon name={icons.signature}/>"Draw your own"
      </button>
      <button on.click={run(:replace(:surprise))}><Icon name={icons.dices}/>"Surprise me"</button>
      <button disabled={game.battle is none} on.click={run(:make_poster)}>
        <Icon name={icons.image}/>"Make a poster"
      </button>
    </div>
  </header>
}

view NewsLine() {
  live advice = News {
    text: narrator.advice(game.battle is not none, game.heads, hand.tool is :pen),
  }

  live forecast = if hand.tool is :sword { aim.outcome.map(narrator.forecast) } else { none }
  live news = @forecast else game.news else @advice

  <p class="news" class.alarming={@news.is_warning} role="status">{@news.text}</p>
}
