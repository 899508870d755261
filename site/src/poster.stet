// The poster. What's shown in its dialog is exactly what's saved.
import ./animation
import ./battle { Doodle }
import ./camera { close_view_of }
import ./caption { Caption }
import ./faces { Face, ink }
import ./game
import ./picture { Beast, PictureId }
import ./shapes { view_box }
import ./skeleton { Figure }
import ./vote { Standing }

pub const width = 1400
pub const height = 1200

const paper = "#fbf5e6"
const faded_ink = "#665c4b"
const red_ink = "#b8362c"
const middle = width / 2
const inset_left = 1050.0

// The portrait fills the height between the story and the verdict, and keeps inside the frame.
const portrait_top = 268
const portrait_height = 676.0
const portrait_margin = 75.0
const gap_to_inset = 15.0

pub view Poster(name: Caption) {
  live slashes = Int(game.battle?.slashes else 0)
  live story = if @slashes == 0 {
    "and not a scratch on it"
  } else {
    "after {@slashes.with_noun("slash", "slashes")}"
  }

  <svg
    id="poster"
    viewBox="0 0 {width} {height}"
    width={width}
    height={height}
    role="img"
    aria-label="A poster of {name}"
    font-family="'Iowan Old Style', 'Palatino Linotype', Palatino, Georgia, 'Liberation Serif', serif"
    text-anchor="middle"
    fill={ink}
  >
    <rect width={width} height={height} fill={paper}/>
    <rect
      x="28"
      y="28"
      width={width - 56}
      height={height - 56}
      fill="none"
      stroke={ink}
      stroke-width="6"
    />
    <rect
      x="42"
      y="42"
      width={width - 84}
      height={height - 84}
      fill="none"
      stroke={ink}
      stroke-width="1.5"
    />
    <text x={middle} y="104" font-size="24" letter-spacing="8" fill={red_ink}>
      "A SPECIMEN FROM THE HYDRA PEN"
    </text>
    <text class="name" x={middle} y="190" font-size={title_size(name)} font-weight="bold">
      {name}
    </text>
    <text class="story" x={middle} y="244" font-size="36" font-style="italic" fill={faded_ink}>
      "{game.heads.with_noun("head", "heads")}, {@story}"
    </text>
    <Portrait has_inset={game.battle?.doodle is not none}/>
    if game.battle?.doodle is some(doodle) { <Inset doodle={doodle}/> }
    <path d="M110 985H440M960 985H1290" stroke={ink} stroke-width="1.5"/>
    <text class="verdict" x={middle} y="997" font-size="40" font-weight="bold">
      {vote.verdict(game.standings).headline()}
    </text>
    for place, row in game.standings { <Result row={row} x={150 + 202 * place}/> }
  </svg>
}

// A long name is set smaller. Capitals are wider, and emoji and other scripts may be a full em.
fn title_size(name: Str) -> Int {
  var tenths_of_an_em = 1
  for letter in name.chars {
    tenths_of_an_em += match letter {
      'm' | 'w' => 9
      'a'..='z' | ' ' => 6
      else => 11
    }
  }

  min(88, 12_400 / tenths_of_an_em)
}

view Portrait(has_inset: Bool) {
  live figure = animation.figure()
  live all = close_view_of(@figure)

  // It's in the middle, unless it has to move over or shrink to keep clear of the inset.
  live right = if has_inset { inset_left - gap_to_inset } else { F64(width) - portrait_margin }
  live across = min(portrait_height * @all.width() / @all.height(), @right - portrait_margin)
  live left = min(F64(middle) - @across / 2.0, @right - @across)

  <svg
    class="portrait"
    x={@left}
    y={portrait_top}
    width={@across}
    height={portrait_height}
    viewBox={view_box(@all)}
  >
    <Beast
      id={PictureId { kind: "poster" }}
      body={@figure.body}
      bones={@figure.bones}
      limbs={@figure.limbs}
    />
  </svg>
}

view Inset(doodle: Frozen<Doodle>) {
  live figure = Figure.at_rest(doodle.hydra)

  <g class="inset" transform="translate({inset_left} 654)">
    <rect width="270" height="290" rx="6" fill="#fffaf0" stroke={ink} stroke-width="1.5"/>
    <svg x="12" y="12" width="246" height="226" viewBox={view_box(close_view_of(@figure))}>
      <Beast
        id={PictureId { kind: "doodle" }}
        body={@figure.body}
        bones={@figure.bones}
        limbs={@figure.limbs}
      />
    </svg>
    <text x="135" y="272" font-size="26" font-style="italic" fill={faded_ink}>
      "It began like this"
    </text>
  </g>
}

view Result(row: Standing, x: Int) {
  <g
    class="result"
    transform="translate({x} 1078)"
    opacity={if row.votes == 0 { 0.35 } else { 1.0 }}
    text-anchor="start"
  >
    <g transform="scale(1.4)"><Face lunch={row.lunch}/></g>
    <text x="48" y="2" font-size="44" font-weight="bold">"{row.votes}"</text>
    <text x="48" y="30" font-size="25" font-style="italic">{row.lunch.label}</text>
  </g>
}
