// The bestiary's dialog.
import icons { Icon }
import widgets/dialog { Dialog }
import ./bestiary
import ./cards { Card, most_cards }
import ./commands { run }
import ./game
import ./hydra { Hydra }
import ./naming
import ./picture { Miniature, PictureId }
import ./skeleton { Figure }
import ./vote

pub view Gallery(on.close) {
  <Dialog class="gallery" aria-label="Bestiary" on.close={on.close()}>
    <header>
      <hgroup>
        <h2>"Bestiary"</h2>
        if bestiary.shelf is :ready { <p>"{bestiary.cards.size} of {most_cards}"</p> }
      </hgroup>
      <button
        class="primary"
        disabled={game.battle is none}
        aria-busy={bestiary.add.running}
        on.click={if game.battle is not none { bestiary.add(game.beast()) }}
      >
        <Icon name={icons.plus}/>"Add this beast"
      </button>
      <button class="ghost" on.click={on.close()}>"Close"</button>
      <p class="notice" class.alarming={bestiary.notice?.is_warning == true} role="status">
        if bestiary.notice is some(notice) {
          {notice.text}
        } else if game.battle is none {
          "The paper is blank, so there's no beast to add."
        }
      </p>
    </header>
    <div class="shelf" tabindex="-1">
      match bestiary.shelf {
        :unread => <p class="bare">"Rounding up your beasts…"</p>
        :unavailable => <p class="bare">"This browser won't let the page open its bestiary."</p>
        :ready if bestiary.cards.is_empty() => <p class="bare">
          "The bestiary is empty. It keeps the beasts that you add, so that you can come back to "
          "them, or grow their doodles all over again."
        </p>
        :ready => <ul>
          for place, card in bestiary.cards { <CardFace card={card} place={place}/> }
        </ul>
      }
    </div>
  </Dialog>
}

view CardFace(card: Card, place: Int) {
  live heading: HtmlName = "card-{place}"
  live title = if card.beast is some(beast) and beast.battle is some(battle) {
    naming.title_of(beast.name, vote.standings(battle.hydra.necks))
  } else {
    none
  }

  <li class="specimen">
    if card.beast?.battle is some(battle) and @title is some(title) {
      <Likeness hydra={battle.hydra} place={place} title={title}/>
      <h3 id={@heading}>{title}</h3>
      heads = vote.count_heads(battle.hydra.necks).with_noun("head", "heads")
      <p>"{heads}, {Int(battle.slashes).with_noun("slash", "slashes")}"</p>
    } else {
      <div class="picture lost"><Icon name={icons.file_x}/></div>
      <h3 id={@heading}>"This card can't be read"</h3>
      <p>"It takes up a place until you let it go."</p>
    }
    <div class="choices">
      if card.beast is some(beast) {
        <button
          class="small"
          aria-describedby={@heading}
          on.click={run(:replace(:open_card(card.id)))}
        >
          "Open"
        </button>
        if beast.battle?.doodle is not none {
          <button
            class="small"
            aria-describedby={@heading}
            on.click={run(:replace(:open_doodle(card.id)))}
          >
            "Open its doodle"
          </button>
        }
      }
      <button
        class="small ghost let-go"
        aria-describedby={@heading}
        on.click={bestiary.offer_to_let_go(card.id, @title else "this unreadable card")}
      >
        "Let it go"
      </button>
    </div>
  </li>
}

view Likeness(hydra: Hydra, place: Int, title: Str) {
  live figure = Figure.at_rest(hydra)

  <Miniature
    class="picture"
    picture_id={PictureId { kind: "card", number: place }}
    figure={@figure}
    aria-label="A picture of {title}"
  />
}
