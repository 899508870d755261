import ./battle { Battle, Doodle }
import ./bracket_helpers { hydra_of }
import ./caption
import ./hydra { Hydra, Parts, most_joints }
import ./pen

fn trudy() -> NamedBeast {
  var battle = Battle { hydra: hydra_of("(oo)") }
  battle.slash([0, 0], 2)
  NamedBeast { battle, name: "Trudy" }
}

fn battle_of(beast: NamedBeast) -> Battle { beast.battle else panic("it isn't blank paper") }

fn card_of(beast: NamedBeast) -> Card { Card.read("1_a", beast.text()) }

// Beasts that each differ from this one in just one way.
fn lookalikes(beast: NamedBeast) -> List<NamedBeast> {
  battle = battle_of(beast)
  var talked_round = copy battle
  _ = pen.change_mind(edit talked_round.hydra, [0, 0])
  battles = [
    talked_round,
    Battle { ..battle, slashes: battle.slashes + 1 },
    Battle { ..battle, is_drawn: not battle.is_drawn },
  ]

  battles.map(other => NamedBeast { ..beast, battle: other })
    + [NamedBeast { ..beast, name: "Ida" }]
}

test "a card brings back its beast and its doodle, and no beast that's only like them" {
  beast = trudy()
  doodle = NamedBeast { battle: Battle { hydra: hydra_of("(oo)") } }
  cards = [Card.read("2_b", "damaged"), card_of(beast)]
  expect is_kept_on(cards, beast) and is_kept_on(cards, doodle)
  expect objection_to(beast, cards) == :already_there and objection_to(doodle, cards) is none
  without_doodle = NamedBeast { ..beast, battle: Battle { ..battle_of(beast), doodle: none } }
  for other in lookalikes(beast) + lookalikes(doodle) + [without_doodle] {
    expect not is_kept_on(cards, other) and objection_to(other, cards) is none
  }
}

test "cards that can't be read take up places" {
  damaged = Card.read("1_a", each("", `{}`, "null", `{"battle":{"hydra":{"body":[]}}}`))
  expect damaged.beast is none
  expect objection_to(trudy(), List.filled(23, damaged)) is none
  expect objection_to(trudy(), List.filled(24, damaged)) == :full
}

test "any beast comes off its card as it went on" (
  parts: Parts,
  first_parts: Parts?,
  slashes: u32,
  are_drawn: (Bool, Bool),
  name: Text,
) {
  var battle = Battle {
    hydra: Hydra.from_stand_in(parts) else return,
    slashes,
    is_drawn: are_drawn.0,
  }

  if slashes > 0 and first_parts is some(first) and Hydra.from_stand_in(first) is some(hydra) {
    battle.doodle = Frozen.of(Doodle { hydra, is_drawn: are_drawn.1 })
  }

  beast = NamedBeast { battle, name: caption.caption_of(name) }
  expect card_of(beast).is_of(beast)
}

test "the deepest beast and doodle come off their card" {
  var battle = Battle {
    hydra: hydra_of("(".repeat(most_joints - 1) + "oo" + ")".repeat(most_joints - 1)),
  }

  battle.slash(List.filled(most_joints, 0), 2)
  expect card_of(NamedBeast { battle }).is_of(NamedBeast { battle })
}

test "the last added comes first, whichever cards have gone" (removals: [u8?; 30]) {
  var cards = List<Card>()
  for turn, removal in removals {
    cards.insert(0, Card { id: next_id(cards, "{99 - turn}"), beast: none })
    if removal is some(choice) and choice < 100 { _ = cards.remove(Int(choice) % cards.size) }
    expect newest_first(cards.sorted_by(card => card.id[..])) == cards
  }
}
