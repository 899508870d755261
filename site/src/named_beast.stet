// A beast and its name, as they're saved, put on a card and passed between the two.
import json { Json }
import ./battle { Battle }
import ./caption { Caption }

// Blank paper has no battle. The name is empty if none was typed.
pub data NamedBeast { battle: Battle? = none, name: Caption = "" }
pub NamedBeast is Json { is_saved = true }

pub fn NamedBeast.text(self) -> Text {
  json.encode_deep(self) catch _ { panic("a hydra is only so deep") }
}

// Its doodle, as a beast of its own.
pub fn NamedBeast.doodle(self) -> NamedBeast? {
  claim (result is none) == (@battle?.doodle is none)
  claim if result is some(beast) and @battle?.doodle is some(doodle) {
    beast.battle is some(battle)
      and battle.hydra == doodle.hydra
      and battle.is_drawn == doodle.is_drawn
      and battle.slashes == 0
      and beast.name == ""
  }

  doodle = try @battle?.doodle
  NamedBeast { battle: Battle { hydra: doodle.hydra, is_drawn: doodle.is_drawn } }
}
