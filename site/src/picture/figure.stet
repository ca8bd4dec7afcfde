// A person, drawn from the side, facing right, with their feet at the origin.
import math { tau }
import ../rules/song { Kid }
import ../rules/speed { Speed, steps_per_tile }

// `lane` is the radius that they walk at, and `nudge` keeps them from hiding each other when
// they're in step.
pub table Person | title: Str | size: F64 | lane: F64 | nudge: F64 {
  gran           | "Gran"     | 1.55      | 282.0     | 0.0
  theo           | "Theo"     | 1.22      | 318.0     | -38.0
  mia            | "Mia"      | 1.16      | 352.0     | 26.0
  juno           | "Juno"     | 1.10      | 386.0     | -12.0
  pip            | "Pip"      | 0.95      | 420.0     | 12.0
}

pub table person_of(kid: Kid) -> Person {
  :mia  => :mia
  :theo => :theo
  :juno => :juno
  :pip  => :pip
}

// The legs are moved by the distance covered, so they keep time with the sound at any speed.
pub view Figure(person: Person, steps: F64, speed: Speed, is_singing: Bool) {
  effort = F64(speed.abs()) / F64(steps_per_tile)
  phase = tau * steps / F64(steps_per_tile) / 2.0
  swing = (if speed == 0 { 0.0 } else { 12.0 + 18.0 * effort }) * phase.cos()
  lean = max(effort - 1.0, 0.0) * 13.0
  hop = max(effort - 0.7, 0.0) * 5.0 * phase.cos().abs()

  <g class="figure" transform="translate(0 {(-hop).to_fixed(1)}) rotate({lean.to_fixed(0)} 0 -20)">
    <Arm degrees={swing * 1.2}/>
    <Leg x={-3} degrees={-swing}/>
    <Leg x={2} degrees={swing}/>
    <Clothes person={person}/>
    <Arm degrees={-swing * 1.2}/>
    <Head person={person} is_singing={is_singing}/>
  </g>
}

view Leg(x: Int, degrees: F64) {
  <g transform="translate({x} -23) rotate({degrees.to_fixed(0)})">
    <path class="leg" d="M0 0v19"/>
    <path class="shoe" d="M-1 20.5h5"/>
  </g>
}

view Arm(degrees: F64) {
  <g transform="translate(0 -42) rotate({degrees.to_fixed(0)})">
    <path class="sleeve" d="M0 0v9l3 5"/>
    <circle class="skin" cx="4" cy="16" r="3"/>
  </g>
}

view Clothes(person: Person) {
  match person {
    :gran => <path class="coat" d="M-7-48h13l6 35h-25z"/>
    :mia => <path class="coat" d="M-6-47h11l7 27h-24z"/>
    else => <path class="coat" d="M-7-47h13l1 24h-15z"/>
  }

  if person is :theo | :pip {
    <rect class="pack" x="-18" y="-46" width="10" height="18" rx="4"/>
  }
}

view Head(person: Person, is_singing: Bool) {
  <circle class="skin" cx="1" cy="-60" r="12.5"/>
  match person {
    :gran => {
      <path class="hair" d="M12-66a13 13 0 1 0-21 14q6-3 7-12q8 1 14-2zM-10-67a6 6 0 1 1 1-1z"/>
      <path class="glasses" d="M-2-62h6a3.4 3.4 0 1 1 0 .5"/>
    }
    :mia => <path
      class="hair"
      d="M13-64a13 13 0 1 0-22 13q6-3 7-12q8 1 15-1zM-9-69q-14-5-15 15q11-1 15-10z"
    />
    :juno => <path
      class="hair"
      d="M12-66a8 8 0 0 0-7-11a9 9 0 0 0-15 1a9 9 0 0 0-6 13a8 8 0 0 0 9 10q4-4 5-11q8 1 14-2z"
    />
    :theo => {
      <path class="hair" d="M-11-65q-3 9 3 13q5-3 6-13z"/>
      <path class="coat" d="M-11-66a12 9 0 0 1 23 0h9z"/>
    }
    :pip => <path class="hair" d="M12-66l2-7l-6 1l-2-7l-5 5l-6-4v6q-12 6-4 19q5-3 6-11q8 1 15-2z"/>
  }

  <circle class="ink" cx="7.5" cy="-61" r="1.6"/>
  if is_singing {
    <ellipse class="ink" cx="8" cy="-54" rx="2.5" ry="3"/>
  } else {
    <path class="smile" d="M5-54q3 2 6 0"/>
  }
}
