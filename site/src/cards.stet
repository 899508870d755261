// The bestiary's cards: what's on one, which beasts they bring back, and when one can be added.
import json
import ./named_beast { NamedBeast }

pub const most_cards = 24

// The beast is none if the card can't be read.
pub data Card { key id: Text, beast: Frozen<NamedBeast>? }

// Blank paper can be saved, but it's no beast for a card.
pub fn Card.read(take id: Text, text: Str) -> Card {
  claim if result.beast is some(beast) { beast.battle is not none }

  if json.try_decode<NamedBeast>(text) is some(beast) and beast.battle is not none {
    return Card { id, beast: Frozen.of(beast) }
  }

  Card { id, beast: none }
}

fn Card.is_of(self, beast: NamedBeast) -> Bool { @beast is some(kept) and kept.value == beast }

// Whether some card has exactly this beast, or has it as its doodle.
pub fn is_kept_on(cards: [Card], beast: NamedBeast) -> Bool {
  claim result == any card in cards {
    card.beast is some(kept) and (kept.value == beast or kept.doodle() == beast)
  }

  cards.any(card => card.is_of(beast) or card.beast?.doodle() == beast)
}

pub type Objection = already_there | full | not_stored

// Why a beast can't join these cards, or none if it can.
pub fn objection_to(beast: NamedBeast, cards: [Card]) -> Objection? {
  spec is_there = any card in cards { card.beast is some(kept) and kept.value == beast }
  claim (result is none) == (not is_there and cards.size < 24)
  claim (result == :already_there) == is_there
  claim (result == :full) == (not is_there and cards.size >= 24)

  if cards.any(card => card.is_of(beast)) { return :already_there }
  if cards.size >= most_cards { :full } else { none }
}

// An id is a number that puts the cards in order, whatever the clock says, and then something
// unique. So even a card that can't be read keeps its place, and no card ever gets another's id.
pub fn next_id(cards: [Card], unique: Str) -> Text {
  newest = cards.map(card => number_of(card.id)).max() else 0
  "{newest.saturating_add(1)}_{unique}"
}

fn number_of(id: Str) -> Int { id.cut('_').0.parse_digits(10) else 0 }

pub fn newest_first(cards: [Card]) -> List<Card> {
  claim is_permutation(result, cards)

  cards.sorted_by(card => number_of(card.id)).reversed()
}
