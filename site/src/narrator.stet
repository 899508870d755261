// The sentences under the paper.
import ./hydra { most_necks }

pub data News { text: Text, is_warning: Bool = false }

// What one slash does to the number of heads. `depth` counts the necks from the body to the head.
pub data Outcome { depth: Int, copies: Int, heads_before: Int, heads_after: Int }

pub fn Outcome.report(self) -> News {
  if @heads_after == 0 {
    return News { text: "That was the last head. Hercules lunches alone." }
  }

  regrowth = match @depth {
    1 => "That head was on the body, so it's gone for good."
    2 => "{@copies.with_noun("copy", "copies")} of its branch sprouted from the body."
    else => "{@copies.with_noun("copy", "copies")} of its branch sprouted one joint lower."
  }

  News {
    text: "Snick! {regrowth} {@heads_before.with_noun("head", "heads")} became {@heads_after}.",
  }
}

pub fn paper_is_full() -> News {
  News {
    text: "The beast has outgrown the paper, which holds {most_necks} necks. It's time for a poster!",
    is_warning: true,
  }
}
