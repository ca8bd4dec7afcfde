// The chosen child's routine, as a bar for each beat, which can be drawn over.
import ../rules/planner { Request }
import ../rules/plans { covers, fits }
import ../rules/speed { Gait, Speed, ratio_text, riding, sound_text, verb }
import ../state/planning
import ../state/strokes
import ../state/studio
import ../state/transport
import ./sketchpad { Cell, Sketchpad, rows_moved_by }

live beats = studio.piece.beats

// Each named speed has a row, and any other comes between two. The top row is 0.
fn row_of(pace: Speed) -> F64 {
  below = Gait.all.find_where(gait => gait.speed <= pace) else panic("the last gait is the slowest")
  if below == 0 { return 0.0 }
  (slower, faster) = (F64(Gait.all[below].speed), F64(Gait.all[below - 1].speed))
  F64(below) - (F64(pace) - slower) / (faster - slower)
}

// How far down the grid a speed is, as a percentage.
fn depth_of(pace: Speed) -> F64 { (row_of(pace) + 0.5) * 100.0 / F64(Gait.all.size) }

fn set_gait(cell: Cell, is_draft: Bool = false) {
  gait = Gait.all.get(cell.row) else return
  kid = studio.kid
  strokes.draw(it => it.change(kid, :speed(Size(cell.column), gait.speed)), is_draft)
}

fn step_to_next_gait(beat: Int, pace: Speed, rows_down: Int) {
  row = if rows_down > 0 { row_of(pace).floor() } else { row_of(pace).ceil() }
  set_gait(Cell { column: beat, row: row.to_int_clamped() + rows_down })
}

pub view RoutineGrid() {
  <div class="timeline">
    <span class="axis-title">"Speed over the belt"</span>
    <Ruler/>
    <Scale/>
    <Sketchpad
      class="grid"
      aria-label="{studio.kid.title}'s routine"
      columns={@beats}
      rows={Gait.all.size}
      on.draw={set_gait(value.cell, is_draft: value.is_draft)}
      on.finish={strokes.end(value)}
    >
      <div class="rows">
        for gait in Gait.all {
          <div class={gait.name} class.too-fast={gait.speed.abs() > studio.chosen.limit}></div>
        }
      </div>
      for at, plan in studio.chosen.plans key plan.start { <Frame number={at + 1} plan={plan}/> }
      for beat, pace in studio.chosen.routine.speeds key beat { <Bar beat={beat} pace={pace}/> }
      <div class="cursor" style.left="{(transport.through_round * 100.0).round_to(2)}%"></div>
    </Sketchpad>
  </div>
}

view Ruler() {
  <div class="ruler">
    for beat in 0..@beats {
      <button
        class="plain"
        class.current={beat == transport.beat_in_round}
        class.offbeat={beat % 4 != 0}
        aria-label="Go to beat {beat + 1}"
        on.click={transport.seek(F64(transport.round * @beats + beat))}
      >
        <span>"{beat + 1}"</span>
      </button>
    }
  </div>
}

view Scale() {
  <div class="scale" aria-hidden="true">
    for gait in Gait.all {
      <div class.landmark={gait is :octave_up | :walk | :ride | :back}>
        <span>{caption(gait)}</span>
        <b>{ratio_text(gait.speed)}</b>
      </div>
    }
  </div>
}

fn caption(gait: Gait) -> Text {
  match gait {
    :walk => "walk: as written"
    :ride => "ride: silent"
    :back => "reversed"
    :back_slow => "reversed, low"
    :back_fast => "reversed, high"
    :back_sprint => "reversed, higher"
    else => gait.interval.trim_prefix("a ").trim_prefix("an ")
  }
}

// This goes round those of a plan's beats that are in the round.
view Frame(number: Int, plan: Request) {
  if plan.start >= @beats { return }

  width = min(plan.meeting + 1, @beats) - plan.start

  <div
    class="frame"
    class.waiting={not fits(plan, studio.chosen.routine, studio.belt_steps)}
    class.backward={plan.harmony < 0}
    aria-hidden="true"
    style.left="{(100.0 * F64(plan.start) / F64(@beats)).round_to(2)}%"
    style.width="{(100.0 * F64(width) / F64(@beats)).round_to(2)}%"
  >
    <b>{number}</b>
  </div>
}

view Bar(beat: Int, pace: Speed) {
  (tip, floor) = (depth_of(pace), depth_of(riding))
  plan = studio.chosen.plans.find_where(it => covers(it, beat))

  <div
    class="beat"
    class.bar-line={beat % 4 == 0}
    role="slider"
    tabindex="0"
    aria-label="Beat {beat + 1}"
    aria-description={plan.map(at => "in plan {at + 1}")}
    aria-orientation="vertical"
    aria-valuemin={-studio.chosen.limit}
    aria-valuemax={studio.chosen.limit}
    aria-valuenow={pace}
    aria-valuetext="{verb(pace)} at {ratio_text(pace)}, {sound_text(pace)}"
    on.keydown={
      moved = rows_moved_by(event) else return
      event.prevent_default()
      step_to_next_gait(beat, pace, moved)
    }
  >
    <div
      class="bar"
      style.top="{min(tip, floor).round_to(2)}%"
      style.height="{(tip - floor).abs().round_to(2)}%"
    ></div>
    <div class="tip" style.top="{tip.round_to(2)}%"></div>
    if planning.on_offer?.speeds.get(beat) is some(offered) {
      <div class="tip offered" style.top="{depth_of(offered).round_to(2)}%"></div>
    }
  </div>
}

expect [120, 60, 0, -120].map(pace => row_of(Speed(pace))) == [0.0, 6.0, 10.0, 14.0]
expect row_of(15) == 9.5
