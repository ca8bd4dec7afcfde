// A chart of how far each child is from Gran through this round.
import ../rules/leads
import ../rules/routine { Routine }
import ../rules/song { Kid }
import ../rules/speed { steps_per_tile }
import ../state/planning
import ../state/studio
import ../state/transport

live beats = studio.piece.beats
live half_lap = studio.belt_steps / 2

// The chart goes past half a lap, to make room for a seam in its top and bottom eighths.
live reach = @half_lap * 4 / 3
live others = Kid.all.filter(kid => kid != studio.kid and studio.piece.child(kid).is_on_belt)
live ending = leads.ending_of(studio.chosen.routine, transport.round, studio.belt_steps)

live meetings =
  leads.meetings_in(studio.chosen.routine, studio.chosen.plans, transport.round, studio.belt_steps)

fn ending_text() -> Text {
  name = studio.kid.title
  if not studio.chosen.is_on_belt { return "{name} is off the belt." }
  match @ending {
    :in_step(0) => "{name} is in step with Gran all the way."
    :in_step(beat) if beat == @beats => "{name} reaches Gran just as this round ends."
    :in_step(beat) => "{name} is in step with Gran from beat {beat + 1}."
    :apart(lead) if lead == @half_lap => "{name} ends this round half a lap from Gran."
    :apart(lead) => {
      side = if lead > 0 { "ahead of" } else { "behind" }
      "{name} ends this round {beats_text(lead.abs())} {side} Gran, and goes on from there."
    }
  }
}

fn beats_text(steps: Int) -> Text {
  count = (F64(steps) / F64(steps_per_tile)).to_fixed(2).without_trailing_zeros()
  if count == "1" { "1 beat" } else { "{count} beats" }
}

pub view LeadChart() {
  <div class="timeline">
    <div class="sides" aria-hidden="true">
      <span><span class="long">"{beats_text(@half_lap)} "</span>"ahead"</span>
      <b><span class="long">"with "</span>"Gran"</b>
      <span><span class="long">"{beats_text(@half_lap)} "</span>"behind"</span>
    </div>
    <div class="chart">
      <svg
        viewBox="0 {-@reach} {@beats} {2 * @reach}"
        preserveAspectRatio="none"
        role="img"
        aria-label="How far each child is from Gran"
      >
        for beat in 4..@beats by 4 {
          <path class="bar-line" d="M{beat} {-@reach}V{@reach}"/>
        }
        <path class="lead gran" d="M0 0H{@beats}"/>
        for kid in @others {
          <g class="lead other {kid.name}">
            <Lines moves={studio.piece.child(kid).routine} round={transport.round}/>
          </g>
        }
        <g class="lead chosen"><Lines moves={studio.chosen.routine} round={transport.round}/></g>
        if planning.on_offer is some(offered) {
          <g class="offered"><Lines moves={offered} round={0}/></g>
        }
      </svg>
      <p class="seam top">"half a lap: the same place as the bottom ↓"</p>
      <p class="seam bottom">"half a lap: the same place as the top ↑"</p>
      for beat in @meetings {
        <Meeting beat={beat} role="img" aria-label="Meets Gran on beat {beat + 1}"/>
      }
      // A child may also get back with no plan, or after their last.
      if @ending is :in_step(beat) and beat > (@meetings.last() else 0) { <Meeting beat={beat}/> }
      <div class="cursor" style.left="{(transport.through_round * 100.0).round_to(2)}%"></div>
    </div>
    <p class="ending">{ending_text()}</p>
  </div>
}

view Meeting(beat: Size, ...div) {
  <div class="meeting" style.left="{(100.0 * F64(beat) / F64(@beats)).round_to(2)}%" ...></div>
}

view Lines(moves: Routine, round: Size) {
  for lap, line in leads.lines_of(moves, round, studio.belt_steps) key lap {
    <polyline points={List.filled_by(line.size, beat => "{beat},{-line[beat]}").join(" ")}/>
  }
}
