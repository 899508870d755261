// What a beast is called, on its poster and its card.
import ./caption { Caption, caption_of }
import ./vote { Standing, Verdict }

pub fn suggested_name(verdict: Verdict) -> Text {
  match verdict {
    :nobody_votes => "The Headless Hydra"
    :winner(:hero) => "The Hero-Eating Hydra"
    :winner(:noodles) => "The Great Noodle Hydra"
    :winner(lunch) => "The Great {lunch.label} Hydra"
    :tie(_) => "The Undecided Hydra"
  }
}

// The typed name, or the suggested one if none was typed.
pub fn title_of(name: Caption, standings: [Standing]) -> Caption {
  if name.is_empty() { caption_of(suggested_name(vote.verdict(standings))) } else { name }
}
