// Where everyone is just now.
import ../rules/routine { Routine, steady_walk }
import ../rules/song { Kid }
import ../rules/stance { Stance }
import ./studio
import ./transport

fn stance_now(routine: Routine) -> Stance {
  Stance.of(routine, transport.now, studio.printed.tiles.size)
}

pub live gran = stance_now(steady_walk)
live children = Kid.all.map(kid => stance_now(studio.piece.child(kid).routine))

pub live on_belt = Kid.all.filter(kid => studio.piece.child(kid).is_on_belt)
pub live are_all_in_step = not @on_belt.is_empty() and @on_belt.all(kid => is_in_step(kid))

pub fn stance_of(kid: Kid) -> Stance { @children[Int(kid)] }

pub fn is_in_step(kid: Kid) -> Bool { stance_of(kid).is_in_step_with(@gran, studio.belt_steps) }
