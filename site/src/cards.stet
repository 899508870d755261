// The bestiary's cards: what's on one, which beasts they bring back, and when one can be added.
import json { Json }
import ./battle { Battle }
import ./caption { Caption }

pub const most_cards = 24

// All that there is to know about a beast. The name is empty if none was typed.
pub data NamedBeast { battle: Battle, name: Caption = "" }
pub NamedBeast is Json { is_saved = true }

pub fn NamedBeast.text(self) -> Text {
  json.encode_deep(self) catch _ { panic("a hydra is only so deep") }
}

// Its doodle, as a beast of its own.
pub fn NamedBeast.doodle(self) -> NamedBeast? {
  claim (result is none) == (@battle.doodle is none)
  claim if result is some(beast) and @battle.doodle is some(doodle) {
    beast.battle.hydra == doodle.hydra
      and beast.battle.is_drawn == doodle.is_drawn
      and beast.battle.slashes == 0
      and beast.name == ""
  }

  doodle = try @battle.doodle
  NamedBeast { battle: Battle { hydra: doodle.hydra, is_drawn: doodle.is_drawn } }
}

// The beast is none if the card can't be read.
pub data Card { key id: Text, beast: Frozen<NamedBeast>? }

pub fn Card.read(take id: Text, text: Str) -> Card {
  Card { id, beast: json.try_decode<NamedBeast>(text).map(beast => Frozen.of(beast)) }
}

fn Card.is_of(self, beast: NamedBeast) -> Bool { @beast is some(kept) and kept.value == beast }

pub fn can_bring_back(cards: [Card], beast: NamedBeast) -> Bool {
  claim result == any card in cards {
    card.beast is some(kept) and (kept.value == beast or kept.doodle() == beast)
  }

  cards.any(card => card.is_of(beast) or card.beast?.doodle() == beast)
}

pub type Objection = already_there | full | not_stored

// Why a beast can't join these cards, or none if it can.
pub fn objection_to(beast: NamedBeast, cards: [Card]) -> Objection? {
  spec is_there = any card in cards { card.beast is some(kept) and kept.value == beast }
  claim (result is none) == (not is_there and cards.size < 24)
  claim (result == :already_there) == is_there
  claim (result == :full) == (not is_there and cards.size >= 24)

  if cards.any(card => card.is_of(beast)) { return :already_there }
  if cards.size >= most_cards { :full } else { none }
}

// An id is a number that puts the cards in order, whatever the clock says, and then something
// unique. So even a card that can't be read keeps its place, and no card ever gets another's id.
pub fn next_id(cards: [Card], unique: Str) -> Text {
  newest = cards.map(card => number_of(card.id)).max() else 0
  "{newest.saturating_add(1)}_{unique}"
}

fn number_of(id: Str) -> Int { id.cut('_').0.parse_digits(10) else 0 }

pub fn newest_first(cards: [Card]) -> List<Card> {
  claim is_permutation(result, cards)

  cards.sorted_by(card => number_of(card.id)).reversed()
}
