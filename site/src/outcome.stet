// What one slash comes to. The preview, the news and Hercules all go by this.

// `depth` counts the necks from the body to the head, and `copies` is how many of the `chosen`
// number grow.
pub data Outcome { depth: Int, chosen: Int, copies: Int, heads_before: Int, heads_after: Int }

// A head on the body has no copies to make room for.
pub fn Outcome.is_short_of_room(self) -> Bool { @depth > 1 and @copies < @chosen }
