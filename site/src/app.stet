import icons { Icon }
import widgets/tooltips { Tooltips }
import ./aim
import ./ballot_box { BallotBox }
import ./commands { run }
import ./game
import ./hand
import ./narrator { News }
import ./paper { Paper }
import ./print_shop { PrintShop }
import ./toolbar { Toolbar }

view Page() {
  <div class="app light">
    <header>
      <hgroup>
        <h1>"The Hydra Pen"</h1>
        <p>"Doodle a beast. Cut off a head. Regret it."</p>
      </hgroup>
      <button class="primary" on.click={run(:draw_own)}>
        <Icon name={icons.signature}/>"Draw your own"
      </button>
      <button on.click={run(:surprise)}><Icon name={icons.dices}/>"Surprise me"</button>
      <button disabled={game.battle is none} on.click={run(:make_poster)}>
        <Icon name={icons.frame}/>"Make a poster"
      </button>
    </header>
    <main>
      <section class="sheet" aria-label="The beast">
        <Toolbar/>
        <Paper/>
        <NewsLine/>
      </section>
      <BallotBox/>
    </main>
    if commands.overlay is some(:poster) {
      <PrintShop on.close={commands.close_overlay()}/>
    }
    <Tooltips/>
  </div>
}

view NewsLine() {
  live advice = News {
    text: narrator.advice(game.battle is not none, game.heads, hand.tool is :pen),
  }

  live forecast = if hand.tool is :sword { aim.forecast } else { none }
  live news = @forecast else game.news else @advice

  <p class="news" class.alarming={@news.is_warning} role="status">{@news.text}</p>
}
