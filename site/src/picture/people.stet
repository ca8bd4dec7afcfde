// The people on the belt, each with their playhead and the syllable that they're singing.
import math { tau }
import ../rules/belt
import ../rules/song { Kid }
import ../rules/speed { Speed }
import ../rules/stance { Stance }
import ../state/studio
import ../state/transport
import ../state/walkers
import ./figure { Figure, Person, person_of }
import ./floor { Point, center_x, center_y, inner_radius, on_screen, outer_radius }

// Those who sing in unison share Gran's bubble.
data Walker { key person: Person, stance: Stance, is_heard: Bool, has_bubble: Bool }

live waiting = Kid.all.filter(kid => not studio.piece.child(kid).is_on_belt)

// They're drawn from the back of the hall to the front.
live crowd = ([gran_walking()] + walkers.on_belt.map(kid => child_walking(kid))).sorted_by(
  walker => walker.feet().y.to_int_clamped()
)

fn gran_walking() -> Walker {
  is_heard = studio.piece.is_gran_heard
  has_bubble = is_heard or walkers.on_belt.any(kid => walkers.is_in_step(kid))
  Walker { person: :gran, stance: walkers.gran, is_heard, has_bubble }
}

fn child_walking(kid: Kid) -> Walker {
  has_bubble = not walkers.is_in_step(kid)
  Walker { person: person_of(kid), stance: walkers.stance_of(kid), is_heard: true, has_bubble }
}

fn Walker.laps(self) -> F64 {
  belt.laps_round_hall(@stance.steps, transport.now, studio.belt_steps)
}

// This is 1 where the belt runs to the right, and -1 where it runs to the left.
fn Walker.heading(self) -> F64 { (tau * @laps()).cos() }

fn Walker.feet(self) -> Point {
  lane = on_screen(@laps(), @person.lane)
  Point { ..lane, x: lane.x + @person.nudge * @heading() }
}

// The syllable under their feet, unless they're riding or the tile is blank.
fn Walker.syllable(self) -> Text? {
  :sung(syllable, _) = studio.printed.tiles[@stance.tile] else return none
  if @stance.speed == 0 { none } else { syllable.letters }
}

fn choose(person: Person) {
  if Kid.all.first_where(kid => person_of(kid) == person) is some(kid) { studio.act(:choose(kid)) }
}

pub view People() {
  for walker in @crowd { <PlayheadLine walker={walker}/> }
  for walker in @crowd {
    if walker.heading() < 0.0 { <OnBelt walker={walker}/> }
  }

  for kid in @waiting { <Waiting kid={kid}/> }
  for walker in @crowd {
    if walker.heading() >= 0.0 { <OnBelt walker={walker}/> }
  }

  if transport.is_waiting_to_start { return }
  for walker in @crowd {
    if walker.has_bubble and walker.syllable() is some(letters) {
      <Bubble walker={walker} letters={letters}/>
    }
  }
}

view PlayheadLine(walker: Walker) {
  (inner, outer) = (on_screen(walker.laps(), inner_radius), on_screen(walker.laps(), outer_radius))

  <path class="playhead {walker.person.name}" d="M{inner.pair()}L{outer.pair()}"/>
}

// At the ends of the ring they turn round like paper cutouts.
view OnBelt(walker: Walker) {
  forward = if walker.stance.speed < 0 { -walker.heading() } else { walker.heading() }
  facing = (forward.abs() * 5.0).clamp(0.45, 1.0).copysign(forward)
  size = walker.person.size

  <g
    class="walker {walker.person.name}"
    transform="translate({walker.feet().pair()}) scale({(facing * size).to_fixed(2)} {size})"
    on.pointerdown={choose(walker.person)}
  >
    <Shadow person={walker.person}/>
    <Figure
      person={walker.person}
      steps={walker.stance.steps}
      speed={walker.stance.speed}
      is_singing={transport.is_playing and walker.is_heard and walker.syllable() is not none}
    />
  </g>
}

// A child who isn't on the belt waits with the luggage in the middle.
view Waiting(kid: Kid) {
  person = person_of(kid)
  x = center_x + [-208.0, -152.0, 152.0, 208.0][Int(kid)]
  facing = if x < center_x { 1.0 } else { -1.0 }

  <g
    class="waiting {person.name}"
    transform="translate({x} {center_y + 14.0}) scale({facing * person.size} {person.size})"
    on.pointerdown={choose(person)}
  >
    <Shadow person={person}/>
    <path class="suitcase" d="M15-22h16v21h-16zM20-22v-9h6v9"/>
    <Figure person={person} steps={0.0} speed={0} is_singing={false}/>
  </g>
}

// The chosen child has a ring round their feet.
view Shadow(person: Person) {
  <ellipse class="shadow" class.ringed={person == person_of(studio.kid)} rx="21" ry="6"/>
}

// A higher voice floats higher, and a reversed one is in mirror writing.
view Bubble(walker: Walker, letters: Text) {
  feet = walker.feet()
  top = Point { ..feet, y: feet.y - 80.0 * walker.person.size - lift(walker.stance.speed) }
  width = 22 + 13 * letters.size

  <g class="bubble {walker.person.name}" transform="translate({top.pair()})">
    <rect x={-width / 2} y="-32" width={width} height="30" rx="15"/>
    <path d="M-6-4l6 9l6-9z"/>
    <text y="-10" class.reversed={walker.stance.speed < 0}>{letters}</text>
  </g>
}

fn lift(speed: Speed) -> F64 { 4.0 + F64(speed.abs()) / 8.0 }
