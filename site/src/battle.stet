// A hydra, and the story of the fight so far.
import json { Json }
import ./cut { branch_of, necks_at_joint }
import ./geometry { Point }
import ./hydra { Hydra, slash_fits, copies_made, is_head, is_slashed }
import ./lunch { Lunch }
import ./neck { Neck, Pose, forks_at, size_of }
import ./pen
import ./room
import ./skeleton { Figure }
import ./vote

pub type Copies = Int where 1 <= it <= 3

// A beast as it was just before its first slash.
pub data Doodle { hydra: Hydra, is_drawn: Bool }

// `is_drawn` says whether the pen has drawn its body or any neck, even one that's since been cut
// off. Older saves don't say, so they count as drawn. If they were slashed, they have no doodle.
pub data Battle {
  hydra: Hydra,
  slashes: u32 = 0,
  is_drawn: Bool = true,
  doodle: Frozen<Doodle>? = none,
} where slashes > 0 or doodle is none

pub Battle is Json

// The poses of the newest necks at the joint where this head's copies grew.
spec fn poses_of_copies(necks: [Neck], head: [Int], copies: Int) -> [Pose] {
  if head.size < 2 { return [] }
  forks = necks_at_joint(necks, head)
  forks[max(forks.size - copies, 0)..].map(fork => fork.pose)
}

// Cuts off a head, and lets the copies that fit on the paper take the roomiest directions. A route
// of one step is a head on the body, and cut.stet has the words for the parts of any other.
pub fn Battle.slash(edit self, head: [Int], chosen: Copies) {
  require head.size >= 1
  spec before = old @hydra.necks
  spec copies = copies_made(before, head, chosen)

  // Any head can be cut off, however full the paper is. A slash at anything else changes nothing.
  claim succeeds == is_head(before, head)
  claim if fails { identical(self, old self) }

  // The head goes, what's left of its branch is copied one joint nearer the body, and no other neck
  // changes.
  claim if succeeds {
    is_slashed(before, @hydra.necks, head, poses_of_copies(@hydra.necks, head, copies))
  }

  // The joint gains one neck for each copy.
  claim if succeeds and head.size > 1 {
    necks_at_joint(@hydra.necks, head).size == necks_at_joint(before, head).size + copies
  }

  // Each copy has exactly the structure of the wounded branch, for whoever compares them afterward.
  claim if succeeds and head.size > 1 {
    necks = necks_at_joint(@hydra.necks, head)
    wounded = necks[branch_of(head)]
    every i in necks.size - copies..necks.size {
      necks[i].stroke == wounded.stroke
        and necks[i].lunch == wounded.lunch
        and necks[i].forks == wounded.forks
    }
  }

  // A head on the body never regrows.
  claim if succeeds and head.size == 1 { @hydra.necks == before.without(head[0]) }

  // Copies take the roomiest available directions.
  claim if succeeds and head.size > 1 {
    room.are_roomiest(old @hydra, head, poses_of_copies(@hydra.necks, head, copies))
  }

  // The paper never holds more than 500 necks.
  claim @hydra.necks.sum(size_of) <= 500

  // If the chosen copies fit, they all grow.
  claim if head.size > 1 and slash_fits(before, head, chosen) {
    necks_at_joint(@hydra.necks, head).size == necks_at_joint(before, head).size + chosen
  }

  // Fewer grow only if one more would overflow the paper.
  claim if succeeds and head.size > 1 and copies < chosen {
    wounded = necks_at_joint(@hydra.necks, head)[branch_of(head)]
    @hydra.necks.sum(size_of) + size_of(wounded) > 500
  }

  // It leaves as many heads as its preview said.
  claim if succeeds {
    (old self).heads_after_slash(head, chosen) == @hydra.necks.sum(vote.heads_of)
  }

  // It's counted, until the count reaches its limit.
  claim if succeeds { @slashes == min(Int(old @slashes) + 1, u32.max_value()) }

  // The first slash keeps the beast as it was for its doodle, and no other slash touches that.
  claim if succeeds and old @slashes == 0 {
    @doodle is some(doodle) and doodle.hydra == old @hydra and doodle.is_drawn == old @is_drawn
  } else {
    @doodle == old @doodle
  }

  // It leaves the body, and has no bearing on whether the beast is the doodler's own.
  claim @hydra.body == old @hydra.body and @is_drawn == old @is_drawn

  count = @hydra.count_copies(head, chosen)
  poses = if head.size > 1 { room.poses_for_copies(@hydra, head, count) } else { List<Pose>() }
  doodle: Frozen<Doodle>? = if @slashes == 0 {
    Frozen.of(Doodle { hydra: @hydra, is_drawn: @is_drawn })
  } else {
    @doodle
  }

  @hydra.slash(head, poses)
  proof vote.heads_after_regrowth(old @hydra.necks, @hydra.necks, head, poses)

  // The count stops at the most that a save can hold, and the slashing goes on.
  @slashes = @slashes.saturating_add(1)
  @doodle = doodle
}

// Adds a neck with the pen, and returns its route.
pub fn Battle.draw_neck(
  edit self,
  figure: Figure,
  trail: [Point],
  slack: F64,
  lunch: Lunch,
) -> List<Int> {
  claim if fails { identical(self, old self) } else { @is_drawn and @slashes == old @slashes }
  claim @doodle == old @doodle

  head = pen.draw_neck(edit @hydra, figure, trail, slack, lunch)
  @is_drawn = true
  head
}

// How many heads a slash would leave, or none if there's no such head. The copies' poses make no
// difference to that, so this doesn't look for room.
pub fn Battle.heads_after_slash(self, head: [Int], chosen: Copies) -> Int? {
  require head.size >= 1
  claim (result is not none) == is_head(@hydra.necks, head)
  claim if result is some(heads) {
    heads == vote.heads_left(@hydra.necks, head, copies_made(@hydra.necks, head, chosen))
  }

  copies = @hydra.count_copies(head, chosen) catch _ { return none }
  poses = List.filled(copies, Pose {})
  draft = @hydra.slashed(head, poses) catch _ { return none }
  proof vote.heads_after_regrowth(@hydra.necks, draft.necks, head, poses)
  vote.count_heads(draft.necks)
}
