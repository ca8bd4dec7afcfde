// What the planner makes of the chosen child's wish.
import ../rules/planner { Proposal, Refusal }
import ../rules/routine { Routine }
import ./studio

pub type Answer = proposed(Proposal) | refused(Refusal)

pub live answer = ask()

// A child whose plan doesn't fit can always be given another, even one that has the same beats.
live is_settled = studio.chosen.is_on_belt and not studio.chosen.is_plan_waiting(studio.belt_steps)

// The proposed routine, unless the child is already following it.
pub live on_offer: Routine? = match @answer {
  :proposed(it) if it.routine != studio.chosen.routine or not @is_settled => it.routine
  else => none
}

fn ask() -> Answer {
  proposal = studio.chosen.proposal(studio.belt_steps) catch refusal { return :refused(refusal) }
  :proposed(proposal)
}
