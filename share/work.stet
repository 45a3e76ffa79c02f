// A trainee's work is their plots, their blocks and their reasoning. It has three shapes, which
// differ in how much has been checked:
// - A Sowing is still being worked on, so its plots may be bare. Only the page has one.
// - An Offer is what the page sends. It has no bare plots, but may break any rule.
// - An Entry is what the server has accepted. That's what it saves, and shows to others.
import calls
import json { Json }
import ./blocks { as_marks, Block }
import ./layout { Layout }
import ./plan { Note, Plan, Variety }

// `marks` has the block that each plot has been put in, if any.
pub data Offer { plots: List<Variety>, reasoning: Note, marks: List<Block?> = [] }

// `blocks` is empty if the layout has none.
pub data Entry { layout: Layout, reasoning: Note, blocks: List<Block> = [] }

// Whoever may see an entry is sent all of it, so put nothing else in one.
pub Entry is Json

// Refuses the call with the first thing that's wrong, if anything is.
pub fn Offer.accept(self, plan: Plan) -> Entry {
  accepted = layout.accept(plan, @plots) catch flaw { fail calls.invalid(flaw.explained(plan)) }
  its_blocks = blocks.accept(plan, accepted.as_sown(), @marks) catch flaw {
    fail calls.invalid(flaw.explained(plan))
  }

  Entry { layout: accepted, reasoning: @reasoning, blocks: its_blocks }
}

pub fn Entry.as_offer(self) -> Offer {
  Offer { plots: @layout.plots, reasoning: @reasoning, marks: as_marks(@blocks) }
}
