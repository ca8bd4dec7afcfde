// Songs to start from. Each shows off a different thing that the belt can do.
import ../voice/phrase { max_tiles }
import ../voice/recording { Note }
import ./planner { Request }
import ./routine { Beat }
import ./song { Kid, Song, Tune }
import ./speed { Gait }

pub table Scene  | title: Str {
  announcement   | "The announcement"
  chord          | "One big chord"
  round          | "Nearly there: a round"
  mischief       | "Wrong way, Theo"
  there_and_back | "There and back again"
  empty          | "Just Gran"
}

pub fn Scene.song(self) -> Song {
  match self {
    :announcement => announcement()
    :chord => chord()
    :round => round()
    :mischief => mischief()
    :there_and_back => there_and_back()
    :empty => Song("Please stand on the right", repeating([:d, :b, :a, :b, :g, :g, :g, :g]), 16)
  }
}

fn announcement() -> Song {
  tune = repeating([:low_d, :g, :g, :b, :b, :a, :a, :g])
  var scene = Song("The moving walkway is ending", tune, 16)
  plan(edit scene, :mia, :fifth_up, meeting: 12)
  plan(edit scene, :theo, :octave_down, meeting: 12)
  draw(edit scene, :juno, [(:ride, 4)])
  plan(edit scene, :juno, :octave_up, meeting: 12, start: 4, may_reverse: true)
  scene
}

// On a single note, the children's speeds are heard as a plain chord.
fn chord() -> Song {
  var scene = Song("All aboard, away we go", repeating([:g]), 16)
  scene.tempo = 72
  plan(edit scene, :pip, :major_third_up, meeting: 14, start: 2)
  plan(edit scene, :mia, :fifth_up, meeting: 14, start: 4)
  plan(edit scene, :juno, :octave_up, meeting: 14, start: 6)
  plan(edit scene, :theo, :octave_down, meeting: 14, start: 2)
  scene
}

// Riding for a while makes a child come in late.
fn round() -> Song {
  tune = repeating([:g, :a, :b, :g, :b, :d, :d, :d, :d, :e, :d, :b, :a, :low_d, :g, :g])
  var scene = Song("Are we nearly there yet? No, we are not nearly there", tune, 24)
  scene.tempo = 108
  draw(edit scene, :mia, [(:ride, 4)])
  plan(edit scene, :mia, :walk, meeting: 22, start: 4)
  draw(edit scene, :theo, [(:ride, 8)])
  plan(edit scene, :theo, :walk, meeting: 22, start: 8)
  scene
}

// Nobody plans to meet here, so every round comes out differently.
fn mischief() -> Song {
  var scene = Song("Do not run on the walkway", repeating([:b, :d, :g, :a, :b, :a, :low_e, :g]), 8)
  scene.tempo = 100
  draw(edit scene, :theo, [(:back, 4), (:ride, 1), (:back_sprint, 2), (:ride, 1)])
  draw(edit scene, :juno, [
    (:octave_up, 1), (:back_sprint, 1), (:octave_up, 2), (:ride, 2), (:fifth_up, 2),
  ])
  draw(edit scene, :pip, [(:ride, 2), (:octave_down, 6)])
  scene
}

// Everyone meets Gran halfway through, and leaves again on another harmony.
fn there_and_back() -> Song {
  var scene = Song("Off we go, and back again", repeating([:g, :a, :b, :b, :d, :b, :a, :g]), 16)
  plan(edit scene, :mia, :fifth_up, meeting: 6)
  plan(edit scene, :mia, :octave_down, meeting: 14, start: 8)
  plan(edit scene, :theo, :octave_down, meeting: 6)
  plan(edit scene, :theo, :fourth_up, meeting: 14, start: 8)
  plan(edit scene, :juno, :octave_up, meeting: 6, start: 2, may_reverse: true)
  plan(edit scene, :juno, :fifth_down, meeting: 14, start: 10)
  scene
}

fn repeating(notes: [Note]) -> Tune { List.filled_by(max_tiles, i => notes[i % notes.size]) }

fn plan(
  edit scene: Song,
  kid: Kid,
  harmony: Gait,
  meeting: Beat,
  start: Beat = 0,
  may_reverse: Bool = false,
) {
  scene.change(kid, :wish(Request { harmony: harmony.speed, start, meeting, may_reverse }))
  scene.change(kid, :follow_wish)
}

fn draw(edit scene: Song, kid: Kid, moves: [(Gait, Size)]) {
  speeds = moves.flat_map(((gait, beats)) => List.filled(beats, gait.speed))
  for beat, speed in speeds { scene.change(kid, :speed(beat, speed)) }
}
