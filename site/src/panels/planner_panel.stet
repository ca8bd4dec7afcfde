// Where someone chooses a harmony and a meeting beat, and is offered a routine.
import icons { Icon }
import ../rules/planner { Proposal, Refusal, Request }
import ../rules/plans { share_a_beat }
import ../rules/routine { Beat, Move, moves_of }
import ../rules/speed { Gait, Limit, Speed, ratio_text, riding, sound_text, verb }
import ../state/planning
import ../state/studio
import ./wording { list_text }

type Way = any_way | forward_only

// One line of a plan. Its first beat is counted from 0.
data Step { key first: Int, beats: Int, doing: Text, effect: Text }

const harmonies = Gait.all.filter(gait => gait != :ride).map(gait => Int(gait.speed))

live wish = studio.chosen.wish
live way = if @wish.may_reverse { Way.any_way } else { Way.forward_only }

fn ask_for(request: Request) { studio.change_child(:wish(request)) }

// The start and the meeting push each other along, so that the start always comes first.
fn set_start(start: Beat) {
  ask_for(Request { ..@wish, start, meeting: max(@wish.meeting, start + 1) })
}

fn set_meeting(meeting: Beat) {
  ask_for(Request { ..@wish, meeting, start: min(@wish.start, meeting - 1) })
}

// Only a key moves it. After a click, the space bar should play, and not press the next button.
fn move_focus_on(press: PointerEvent) {
  if press.click_count > 0 { return }
  Window.focus_match(".planner:not(:has(button:enabled)), .planner button:enabled", 0)
}

// The steps as far as the beat `end`, on which the next plan or the next round starts.
fn steps_of(proposal: Proposal, request: Request, end: Size) -> List<Step> {
  speeds = proposal.routine.speeds
  harmony_end = request.start + proposal.harmony_beats
  moves =
    moves_of(speeds[request.start..harmony_end]) + moves_of(speeds[harmony_end..request.meeting])
  var steps = List<Step>(), first = Int(request.start)
  if first > 0 {
    steps.push(Step { first: 0, beats: first, doing: "as now", effect: "kept from the grid" })
  }

  for move in moves {
    steps.push(Step {
      first,
      beats: move.beats,
      doing: doing(move),
      effect: sound_text(move.speed),
    })

    first += move.beats
  }

  steps.push(Step { first, beats: end - first, doing: "walk with Gran", effect: "in step" })
  steps
}

fn doing(move: Move) -> Text {
  if move.speed == riding { return "ride" }
  "{verb(move.speed)} at {ratio_text(Speed(move.speed.abs()))}"
}

fn Step.span(self) -> Text {
  if @beats == 1 { "Beat {@first + 1}" } else { "Beats {@first + 1}–{@first + @beats}" }
}

// The plans that the wish would replace, by their numbers in the list.
fn replaced_plans() -> List<Text> {
  var names = List<Text>()
  for at, plan in studio.chosen.plans {
    if share_a_beat(plan, @wish) { names.push("plan {at + 1} ({sound_text(plan.harmony)})") }
  }

  names
}

pub view PlannerPanel() {
  // A press takes its own button away, so the focus goes to the next, or else to the planner. Enter
  // may still be down then, and mustn't press that one too.
  <section
    class="planner"
    aria-label="Planner"
    tabindex="-1"
    on.keydown={if event.key == "Enter" and event.repeat { event.prevent_default() }}
  >
    <div class="heading">
      <h2>
        "Or choose a harmony, and let the page find " <b>"{studio.kid.title}'s"</b> " way back"
      </h2>
      <label class="inline">
        <input
          type="checkbox"
          role="switch"
          checked={@wish.keeps_in_tune}
          on.change={ask_for(Request { ..@wish, keeps_in_tune: checked })}
        />
        "Keep in tune"
      </label>
    </div>
    <Choices/>
    <div class="answer" role="status">
      match planning.answer {
        :proposed(proposal) => <Offer proposal={proposal}/>
        :refused(refusal) => <Apology refusal={refusal}/>
      }
    </div>
  </section>
}

view Choices() {
  <div class="choices">
    <label>
      "Harmony"
      <select
        value={Int(@wish.harmony)}
        on.change={ask_for(Request { ..@wish, harmony: Speed(value) })}
      >
        for harmony in harmonies {
          <option value={harmony}>{sound_text(Speed(harmony))}</option>
        }
      </select>
    </label>
    <label>
      "From beat"
      <select value={Int(@wish.start)} on.change={set_start(Beat(value))}>
        for beat in 0..studio.piece.beats - 1 { <option value={beat}>"{beat + 1}"</option> }
      </select>
    </label>
    <label>
      "Meet on beat"
      <select value={Int(@wish.meeting)} on.change={set_meeting(Beat(value))}>
        for beat in 1..studio.piece.beats { <option value={beat}>"{beat + 1}"</option> }
      </select>
    </label>
    <label>
      "Way back"
      <select value={@way} on.change={ask_for(Request { ..@wish, may_reverse: value == :any_way })}>
        <option value="any_way">"may run backward"</option>
        <option value="forward_only">"forward only"</option>
      </select>
    </label>
  </div>
}

view Offer(proposal: Proposal) {
  <ol class="steps">
    for step in steps_of(proposal, @wish, studio.chosen.start_of_next_plan()) {
      <li class.harmony={step.first == @wish.start}>
        <small>{step.span()}</small>
        <b>{step.doing}</b>
        <small>{step.effect}</small>
      </li>
    }
  </ol>
  <div class="decision">
    <button
      class="adopt"
      aria-describedby="consequences"
      disabled={planning.on_offer is none}
      on.click={
        studio.change_child(:follow_wish)
        move_focus_on(event)
      }
    >
      if planning.on_offer is none {
        <Icon name={icons.check}/>
        "{studio.kid.title} is doing this"
      } else {
        <Icon name={icons.footprints}/>
        "Give {studio.kid.title} this routine"
      }
    </button>
    <p id="consequences">
      if planning.on_offer is not none { <Consequences/> }
    </p>
  </div>
}

view Consequences() {
  replaced = replaced_plans()

  if not replaced.is_empty() {
    <span class="replaces">"Replaces {list_text(replaced)}."</span>" "
  }
  if studio.chosen.start_of_next_plan() < studio.piece.beats {
    "Later plans are worked out afresh."
  }
}

view Apology(refusal: Refusal) {
  (name, limit) = (studio.kid.title, ratio_text(studio.chosen.limit))

  match refusal {
    :too_fast => {
      needed = Limit(@wish.harmony.abs())
      <p class="refusal">
        "That harmony takes {ratio_text(needed)} speed, and {name}'s limit is {limit}."
      </p>
      <button
        on.click={
          studio.change_child(:limit(needed))
          move_focus_on(event)
        }
      >
        "Raise the limit to {ratio_text(needed)}"
      </button>
    }
    :too_soon => {
      ruled_out = if @wish.may_reverse { "over {limit}" } else { "backward or over {limit}" }
      manner = if @wish.keeps_in_tune { " in tune" } else { "" }
      <p class="refusal">
        "{name} can't sing that and reach Gran{manner} by beat {@wish.meeting + 1} without going {ruled_out}."
      </p>
      if studio.chosen.later_meeting(studio.belt_steps) is some(later) {
        <button
          on.click={
            set_meeting(later)
            move_focus_on(event)
          }
        >
          "Meet on beat {later + 1} instead"
        </button>
      } else {
        <p class="muted">"Try a harmony nearer the tune, an earlier start or a longer round."</p>
      }
    }
  }
}
