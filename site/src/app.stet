import ./ballot_box { BallotBox }
import ./game
import ./paper { Paper }

view Page() {
  <div class="app light">
    <header>
      <hgroup>
        <h1>"The Hydra Pen"</h1>
        <p>"Doodle a beast. Cut off a head. Regret it."</p>
      </hgroup>
    </header>
    <main>
      <section class="sheet" aria-label="The beast">
        <div class="tools"><CopiesPicker/></div>
        <Paper/>
        <p class="news" class.alarming={game.news?.is_warning else false} role="status">
          {game.news?.text else "Swipe through a head, or tap one, and see what grows back."}
        </p>
      </section>
      <BallotBox/>
    </main>
  </div>
}

view CopiesPicker() {
  <div class="copies" role="group" aria-label="Copies for each slash">
    <span>"Copies"</span>
    <div class="segmented">
      for count in 1..=3 {
        <button
          aria-label={count.with_noun("copy", "copies")}
          aria-pressed={game.copies == count}
          on.click={game.set_copies(count)}
        >
          "{count}"
        </button>
      }
    </div>
  </div>
}
