// The chosen child's plans, in order.
import icons { Icon }
import ../rules/planner { Request }
import ../rules/plans { fits, in_use }
import ../rules/speed { sound_text }
import ../state/studio

// Such as "from 1, meeting on 7". A plan that the round has no beat for has the meeting it asked
// for.
fn timing_text(plan: Request) -> Text {
  used = in_use(plan, studio.piece.beats) else plan
  "from {used.start + 1}, meeting on {used.meeting + 1}"
}

pub view PlanList() {
  // It takes the focus when a plan that had it is removed.
  <section class="plans" aria-label="{studio.kid.title}'s plans" tabindex="-1">
    if studio.chosen.plans.is_empty() {
      <p class="no-plans">
        "{studio.kid.title} has no plans. Those that you give are listed here."
      </p>
    } else {
      <ol>
        for at, plan in studio.chosen.plans key plan.start { <Plan number={at + 1} plan={plan}/> }
      </ol>
    }
  </section>
}

view Plan(number: Int, plan: Request) {
  <li class="plan">
    <button
      class="plain choose"
      aria-current={in_use(plan, studio.piece.beats) == studio.chosen.wish}
      on.click={studio.change_child(:wish(plan))}
    >
      <b>"{number}. {sound_text(plan.harmony)}"</b>
      " "
      <small>{timing_text(plan)}</small>
      if plan.keeps_in_tune {
        " "
        <small class="tuned">"in tune"</small>
      }
      if not fits(plan, studio.chosen.routine, studio.belt_steps) {
        " "
        <small class="waits">"doesn't fit"</small>
      }
    </button>
    <button
      class="icon ghost"
      aria-label="Remove plan {number}"
      data-tip="Remove this plan"
      on.click={studio.change_child(:remove_plan(plan))}
    >
      <Icon name={icons.x}/>
    </button>
  </li>
}
