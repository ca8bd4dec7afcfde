// How far a child is from Gran, through one round.
import ./planner { Request, is_in_step }
import ./plans { in_use }
import ./routine { Beat, BeltSteps, Routine }
import ./speed { steps_per_tile, walking }

// How a round ends for a child. Beats are counted from 0 in that round, and a lead is in steps.
pub type Ending = in_step(from_beat: Size) | apart(lead: Int)

pub fn ending_of(moves: Routine, round: Size, belt_steps: BeltSteps) -> Ending {
  spec end = (round + 1) * moves.beats()
  claim match result {
    :in_step(from) => from <= moves.beats()
      and (moves.steps_by(end) - end * 60).floor_mod(belt_steps) == 0
      and (from == 0 or moves.speeds[from - 1] != walking)
      and every beat in from..moves.beats() { moves.speeds[beat] == walking }
    :apart(lead) => lead != 0
      and 2 * lead.abs() <= belt_steps
      and (moves.steps_by(end) - end * 60 - lead).floor_mod(belt_steps) == 0
  }

  lead = moves.lead_on((round + 1) * moves.beats(), belt_steps)
  if lead != 0 { return :apart(lead) }
  last_other = moves.speeds.find_last_where(pace => pace != walking) else return :in_step(0)
  :in_step(last_other + 1)
}

// The plans' meeting beats on which the child really is with Gran in this round.
pub fn meetings_in(
  moves: Routine,
  plans: [Request],
  round: Size,
  belt_steps: BeltSteps,
) -> List<Beat> {
  claim every beat: Beat {
    result.has(beat)
      == ((any plan in plans { in_use(plan, moves.beats())?.meeting == beat })
        and moves.speeds[beat] == walking
        and is_in_step(moves, round * moves.beats() + beat, belt_steps))
  }

  plans
    .filter_map(plan => in_use(plan, moves.beats())?.meeting)
    .filter(
      beat => moves.speeds[beat] == walking
        and moves.lead_on(round * moves.beats() + beat, belt_steps) == 0
    )
}

// The lead as each beat begins and as the last one ends, for a chart that shows half a lap either
// side of Gran. A line that leaves the chart comes back on the other side, so there's a copy of it
// for each lap that it enters.
pub fn lines_of(moves: Routine, round: Size, belt_steps: Int) -> List<List<Int>> {
  var lead = moves.lead_on(round * moves.beats(), belt_steps)
  var leads: List<Int> = [lead], lowest = lead, highest = lead
  for pace in moves.speeds {
    lead += Int(pace) - steps_per_tile
    leads.push(lead)
    lowest = min(lowest, lead)
    highest = max(highest, lead)
  }

  first_lap = (lowest + belt_steps / 2).floor_div(belt_steps)
  last_lap = max((highest + belt_steps / 2 - 1).floor_div(belt_steps), first_lap)
  List.filled_by(last_lap - first_lap + 1, i => leads.map(it => it - (first_lap + i) * belt_steps))
}

test "a round ends in step only if the child is with Gran" {
  expect ending_of(Routine { speeds: [60, 60] }, 3, 480) == :in_step(0)
  expect ending_of(Routine { speeds: [120, 0, 60] }, 0, 480) == :in_step(2)
  expect ending_of(Routine { speeds: [0, 60, 60] }, 1, 480) == :apart(-120)
  expect ending_of(Routine { speeds: [0, 60, 60] }, 7, 480) == :in_step(1)
}

test "a meeting that drifts comes back once the gaps add up to a lap" {
  moves = Routine { speeds: [120, 0, 60, 0] }
  plan = Request { harmony: 120, start: 0, meeting: 2, may_reverse: false }
  round = each(0..=16)
  expect meetings_in(moves, [plan], Size(round), 480).size == if round % 8 == 0 { 1 } else { 0 }
}

test "a line starts where the round before ended, and comes round the loop" {
  expect lines_of(Routine { speeds: [120, 120, 0, 0] }, 0, 240) == [[0, 60, 120, 60, 0]]
  expect lines_of(Routine { speeds: [120, 30] }, 1, 480) == [[30, 90, 60]]
  expect lines_of(Routine { speeds: [-120, -120] }, 0, 480) == [[480, 300, 120], [0, -180, -360]]
}
