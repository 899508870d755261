// The running lunch vote, beside the paper.
import ./faces { Face }
import ./game
import ./vote { Standing }

pub view BallotBox() {
  live most = game.standings.map(row => row.votes).max() else 0

  <aside class="ballot-box" aria-label="The lunch vote">
    <hgroup>
      <p>"The lunch vote"</p>
      <h2>{vote.verdict(game.standings).headline()}</h2>
    </hgroup>
    <ol>
      for row in game.standings { <Row row={row} most={@most}/> }
    </ol>
    <dl>
      <div><dt>"Votes"</dt><dd id="votes">"{game.standings.sum(row => row.votes)}"</dd></div>
      <div><dt>"Heads"</dt><dd id="heads">"{game.heads}"</dd></div>
      <div><dt>"Slashes"</dt><dd id="slashes">"{game.battle?.slashes else 0}"</dd></div>
    </dl>
  </aside>
}

view Row(row: Standing, most: Int) {
  <li class.unloved={row.votes == 0}>
    <svg viewBox="-32 -38 64 70" aria-hidden="true"><Face lunch={row.lunch}/></svg>
    <span>{row.lunch.label}</span>
    <b>"{row.votes}"</b>
    <div class="track">
      <div
        class="bar bar-{row.lunch.name}"
        style.width="{100 * row.votes / max(most, 1)}%"
        style.background-color={row.lunch.color}
      ></div>
    </div>
  </li>
}
