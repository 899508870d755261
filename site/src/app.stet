import icons { Icon }
import widgets/tooltips { Tooltips }
import ./ballot_box { BallotBox }
import ./commands { run }
import ./game
import ./hand
import ./narrator
import ./paper { Paper }
import ./toolbar { Toolbar }

view Page() {
  <div class="app light">
    <header>
      <hgroup>
        <h1>"The Hydra Pen"</h1>
        <p>"Doodle a beast. Cut off a head. Regret it."</p>
      </hgroup>
      <button class="primary" on.click={run(:draw_own)}>
        <Icon name={icons.signature}/>"Draw your own"
      </button>
      <button on.click={run(:surprise)}><Icon name={icons.dices}/>"Surprise me"</button>
    </header>
    <main>
      <section class="sheet" aria-label="The beast">
        <Toolbar/>
        <Paper/>
        <p class="news" class.alarming={game.news?.is_warning else false} role="status">
          {
            game.news?.text
              else narrator.advice(game.battle is not none, game.heads, hand.tool is :pen)
          }
        </p>
      </section>
      <BallotBox/>
    </main>
    <Tooltips/>
  </div>
}
