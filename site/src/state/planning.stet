// What the planner makes of the chosen child's wish.
import ../rules/planner { Proposal, Refusal }
import ../rules/routine { Routine }
import ./studio

pub type Answer = proposed(Proposal) | refused(Refusal)

pub live answer = ask()

live is_settled = studio.chosen.is_on_belt and studio.chosen.is_following_wish(studio.belt_steps)

// The routine that the wish would give the child, unless they're already following it.
pub live on_offer: Routine? = match @answer {
  :proposed(_) if not @is_settled => studio.chosen.following_wish(studio.belt_steps).routine
  else => none
}

fn ask() -> Answer {
  proposal = studio.chosen.proposal(studio.belt_steps) catch refusal { return :refused(refusal) }
  :proposed(proposal)
}
