// The sentences under the paper, and in the bestiary.
import ./cards { Objection, most_cards }
import ./hydra { most_joints, most_necks }
import ./lunch { Lunch }
import ./outcome { Outcome }
import ./pen { Smudge }

pub data News { text: Text, is_warning: Bool = false }

pub fn report(outcome: Outcome) -> News {
  if outcome.heads_after == 0 {
    return News { text: "That was the last head. Hercules lunches alone." }
  }

  regrowth = match outcome.depth {
    1 => "That head was on the body, so it's gone for good."
    _ if outcome.copies == 0 => "Nothing grew back."
    2 => "{outcome.copies.with_noun("copy", "copies")} of its branch sprouted from the body."
    else => "{outcome.copies.with_noun("copy", "copies")} of its branch sprouted one joint lower."
  }

  room = if outcome.is_short_of_room() { "The paper ran out of room. " } else { "" }
  heads = outcome.heads_before.with_noun("head", "heads")
  News { text: "Snick! {room}{regrowth} {heads} became {outcome.heads_after}." }
}

pub fn forecast(outcome: Outcome) -> News {
  copies = outcome.copies.with_noun("copy", "copies")
  regrowth = match outcome.depth {
    1 => "This head is right on the body, so nothing will grow back."
    _ if outcome.copies == 0 => "Nothing will grow back."
    2 => "{copies} of the golden branch will sprout from the body."
    else => "{copies} of the golden branch will sprout from the ringed joint."
  }

  room = if outcome.is_short_of_room() { "Room is short. " } else { "" }
  heads = outcome.heads_before.with_noun("head", "heads")
  News { text: "{room}{regrowth} {heads} will become {outcome.heads_after}." }
}

pub fn paper_is_full() -> News {
  News {
    text: "The beast would outgrow the paper, which holds {most_necks} necks. Time for a poster!",
    is_warning: true,
  }
}

pub fn too_many_joints() -> News {
  News {
    text: "A neck can only have {most_joints} joints. Start nearer the body.",
    is_warning: true,
  }
}

pub fn smudged(smudge: Smudge) -> News {
  text: Text = match smudge {
    :body_too_thin => "That's too thin to hold a lunch. Draw a bigger, rounder loop."
    :not_attached => "A neck has to start on the body, or on another neck."
    :too_short => "That's too short for a neck. Draw it further out."
  }

  News { text, is_warning: true }
}

pub fn changed_mind(lunch: Lunch) -> News { News { text: "On second thought: {lunch.label}." } }

pub fn added() -> News { News { text: "The beast has been added." } }

pub fn not_added(objection: Objection) -> News {
  text: Text = match objection {
    :already_there => "This beast is already in the bestiary."
    :full => "The bestiary is full, at {most_cards} beasts. Let one go to make room."
    :not_stored => "This browser couldn't store the beast. It may be short of space."
  }

  News { text, is_warning: objection is not :already_there }
}

pub fn not_removed() -> News {
  News { text: "This browser couldn't remove the card.", is_warning: true }
}

// What to do next, for when there's no news.
pub table advice(has_body: Bool, heads: Int, has_pen: Bool) -> Str {
  false | _     | _     => "Draw a big loop for the body."
  true  | 0     | true  => "Now draw a neck, from the body outward."
  true  | 0     | false => "It has no heads to slash. Take the pen, and draw some necks."
  true  | 1..=3 | true  => "Start a stroke partway up a neck to fork it. Forks are what regrow."
  true  | _     | true  => "Fork some more, tap a face to change its mind, or take up the sword."
  true  | _     | false => "Swipe through a head, or tap one, and see what grows back."
}
