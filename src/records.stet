// A show's first and last lines, which record the chain that it was made for and its length.
// They're comments, so a sender ignores them.

import ./fixture { Hardware }

const made_for_label = "made for:"
const end_label = "end of show:"

pub fn made_for(wiring: [Hardware]) -> Text {
  "{made_for_label} {wiring.map(hardware => hardware.summary()).join(", ")}"
}

// This doesn't use `with_noun`, which would put commas in the count.
pub fn end_of_show(count: Int) -> Text { "{end_label} {count} messages" }
