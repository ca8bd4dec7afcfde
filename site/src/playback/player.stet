// Mixes everyone on the belt into stereo. The same code feeds the speakers and a saved file.
import math { pi, tau }
import ../rules/belt
import ../rules/routine { Routine, steady_walk }
import ../rules/song { Kid, Song }
import ../rules/speed { steps_per_tile }
import ../voice/recording { BeatSamples, Tape }
import ./hall { Hall }
import ./playhead { Playhead, sound_under }
import ./recasting { first_changed_beat, goes_on_from }

// Five in unison on the loudest vowels peak at nearly four times this, which has to fit full scale.
const singer_level = 0.24
const echo_level = 0.07

// Someone on the belt.
pub data Part { routine: Routine, is_heard: Bool }

// Gran's part comes first. A child who's off the belt has one too, so that each keeps their place.
pub fn parts_of(piece: Song) -> List<Part> {
  claim result.size == 1 + Kid.all.size
  claim result[0].routine == steady_walk and result[0].is_heard == piece.is_gran_heard
  claim every kid: Kid {
    result[1 + Int(kid)].routine == piece.child(kid).routine
      and result[1 + Int(kid)].is_heard == piece.child(kid).is_on_belt
  }

  children = Kid.all.map(kid => piece.child(kid))
  [Part { routine: steady_walk, is_heard: piece.is_gran_heard }]
    + children.map(child => Part { routine: child.routine, is_heard: child.is_on_belt })
}

type Singer { part: Part, head: Playhead = Playhead(), level: F64 = 0.0 }

pub type Player {
  pub readonly tape: Tape = Tape { samples: [0.0], beat_samples: 1 },
  singers: List<Singer> = [],
  hall: Hall = Hall(),
  pub readonly instant: Size = 0,
  pub readonly is_playing: Bool = false,
}

pub fn Player.new() -> Player { Player {} }

pub spec fn Player.parts(self) -> [Part] { @singers.map(singer => singer.part) }

// Every playhead last read the tape at the place where its routine has it at this instant.
spec fn Player.has_read(self, instant: Size) -> Bool {
  every singer in @singers {
    identical(singer.head.last_read, sound_under(@tape, singer.part.routine, instant))
  }
}

// To the nearest sample. A billion beats would take over ten years to play.
pub spec fn Player.is_at(self, beats: F64) -> Bool {
  if 0.0 <= beats <= 1e9 {
    (F64(@instant) - beats * F64(@tape.beat_samples)).abs() <= 0.6
  } else {
    true
  }
}

// How many beats have been played.
pub fn Player.beats(self) -> F64 { F64(@instant) / F64(@tape.beat_samples) }

pub fn Player.set_playing(edit self, is_playing: Bool) { @is_playing = is_playing }

// A tape at another tempo goes on from the same beat.
pub fn Player.load(edit self, take tape: Tape) {
  claim identical(@tape, tape) and @parts() == old @parts() and @is_playing == old @is_playing
  claim @instant == old @instant * tape.beat_samples / old @tape.beat_samples
  claim @instant / tape.beat_samples == old @instant / old @tape.beat_samples
  claim @has_read(@instant)

  proof keeps_the_beat(@instant, @tape.beat_samples, tape.beat_samples)
  @instant = @instant * tape.beat_samples / @tape.beat_samples
  @tape = tape
  @cue()
}

proof fn keeps_the_beat(instant: Size, before: BeatSamples, after: BeatSamples) {
  claim instant * after / before / after == instant / before

  beat = instant / before
  prove beat * after * before <= instant * after < (beat + 1) * after * before
}

// A change to a beat that has begun takes the player back to that beat.
pub fn Player.cast(edit self, parts: [Part]) {
  claim @parts() == parts and identical(@tape, old @tape) and @is_playing == old @is_playing
  claim goes_on_from(old @parts(), old @instant, parts, @instant, @tape.beat_samples)
  claim @has_read(@instant)

  before = @singers.map(singer => singer.part)
  if first_changed_beat(before, parts, @instant / @tape.beat_samples) is some(beat) {
    @instant = beat * @tape.beat_samples
  }

  @singers.truncate(parts.size)
  for i, part in parts {
    invariant i <= @singers.size <= parts.size
      and every done in 0..i { @singers[done].part == parts[done] }

    if i < @singers.size { @singers[i].part = part } else { @singers.push(Singer { part }) }
  }

  @cue()
}

pub fn Player.seek(edit self, beats: F64) {
  claim identical(@tape, old @tape) and @parts() == old @parts() and @is_playing == old @is_playing
  claim @is_at(beats) and @has_read(@instant)

  @instant = Size((beats * F64(@tape.beat_samples)).round().to_int_clamped(0, 1 << 50))
  @cue()
}

fn Player.cue(edit self) {
  claim identical(self, Player { ..old self, singers: @singers }) and @parts() == old @parts()
  claim @has_read(@instant)

  for edit singer in @singers { singer.head.cue(@tape, singer.part.routine, @instant) }
}

// The block has left and right samples in turn. While paused, the playheads stand still.
pub fn Player.fill(edit self, edit block: [F32]) {
  claim identical(@tape, old @tape) and @parts() == old @parts() and @is_playing == old @is_playing
  claim @instant == old @instant + if @is_playing { block.size / 2 } else { 0 }
  claim if block.size >= 2 {
    @has_read(if @is_playing { @instant - 1 } else { @instant })
  }

  balances = @singers.map(singer => @balance_of(singer.part.routine))
  for frame in 0..block.size / 2 {
    // Every frame, and not just the last, is read at its own instant.
    invariant frame == 0 or @has_read(if @is_playing { @instant - 1 } else { @instant })

    var left = 0.0, right = 0.0
    for i, edit singer in @singers {
      invariant every done in @singers[..i] {
        identical(done.head.last_read, sound_under(@tape, done.part.routine, @instant))
      }

      sample = singer.sing(@tape, @instant)
      left += sample * balances[i].0
      right += sample * balances[i].1
    }

    (left_echo, right_echo) = @hall.echo(left + right)
    block[2 * frame] = softened(left + left_echo * echo_level)
    block[2 * frame + 1] = softened(right + right_echo * echo_level)
    if @is_playing { @instant += 1 }
  }
}

// Someone who joins or leaves fades over a few milliseconds.
fn Singer.sing(edit self, tape: Tape, instant: Size) -> F64 {
  wanted = if @part.is_heard { singer_level } else { 0.0 }
  @level = playhead.settled(@level + (wanted - @level) * 0.01)
  @head.play(tape, @part.routine, instant) * @level
}

// How loud someone is on the left and on the right, by where they're seen in the hall.
fn Player.balance_of(self, routine: Routine) -> (F64, F64) {
  steps = F64(routine.distance_at(@instant, @tape.beat_samples)) / F64(@tape.beat_samples)
  belt_steps = @tape.samples.size / @tape.beat_samples * steps_per_tile
  across = (tau * belt.laps_round_hall(steps, @beats(), belt_steps)).sin()
  angle = (1.0 + 0.6 * across) * pi / 4.0
  (angle.cos(), angle.sin())
}

// A stray peak that comes close to full scale is rounded off, so that it can't clip.
fn softened(sample: F64) -> F32 {
  knee = 0.9
  if sample.abs() <= knee { return F32(sample) }
  F32((knee + (1.0 - knee) * ((sample.abs() - knee) / (1.0 - knee)).tanh()).copysign(sample))
}
