// Everything that someone makes on the page: the phrase, its tune, and what each child does.
import json { Json }
import ../voice/phrase { Phrase, max_tiles }
import ../voice/recording { Note, Recording, Tempo, Timbre }
import ./child { Child }
import ./planner { Request }
import ./routine { BeltSteps, RoundLength, Routine }
import ./speed { Limit, Speed, steps_per_tile }

pub table Kid | title: Str | usual_limit: Limit {
  mia         | "Mia"      | 120
  theo        | "Theo"     | 120
  juno        | "Juno"     | 120
  pip         | "Pip"      | 90
}

// The field takes 120 characters, and none is longer than 4 bytes.
pub type Words = Text where it.size <= 480
pub type Tune = List<Note> where it.size == max_tiles

pub type Song {
  pub readonly words: Words,
  pub tune: Tune,
  pub timbre: Timbre = :both,
  pub tempo: Tempo = 88,
  pub is_gran_heard: Bool = true,
  pub readonly beats: RoundLength,
  children: List<Child>,
}
  claim @children.size == Kid.all.size
  // Every routine fills the round exactly.
  claim every child in @children { child.routine.speeds.size == @beats }

// A link holds a song as it's saved, with the versions of its parts.
pub Song is Json { is_saved = true }

// Nobody but Gran is on the belt yet.
pub fn Song.new(words: Words, tune: Tune, beats: RoundLength) -> Song {
  Song { words, tune, beats, children: Kid.all.map(kid => Child(beats, kid.usual_limit)) }
}

pub fn Song.child(self, kid: Kid) -> Child { @children[Int(kid)] }

// What's drawn on the belt. The planner's belt and the tape both come from this.
pub fn Song.printed(self) -> Phrase { Phrase.of(@words) }

pub fn Song.belt_steps(self) -> BeltSteps {
  claim result == 60 * @printed().tiles.size

  @printed().tiles.size * steps_per_tile
}

pub fn Song.recording(self) -> Recording {
  claim result.tiles == @printed().tiles

  Recording { tiles: @printed().tiles, tune: @tune, timbre: @timbre, tempo: @tempo }
}

// A plan may count on gaining or losing a lap. So if the belt changes length, every plan is worked
// out afresh. Beats that were drawn by hand are left alone.
pub fn Song.rewrite(edit self, words: Words) {
  claim self == Song { ..old self, words, children: @children }
  claim every kid: Kid {
    if @belt_steps() == (old self).belt_steps() {
      @child(kid) == (old self).child(kid)
    } else {
      @child(kid).is_replanned(
        (old self).child(kid).with_implied_plan((old self).belt_steps()),
        @belt_steps(),
        from: 0,
      )
    }
  }

  old_steps = @belt_steps()
  @words = words
  new_steps = @belt_steps()
  if new_steps == old_steps { return }
  for at, edit child in @children {
    invariant every done in 0..at {
      @children[done].is_replanned(
        (old @children)[done].with_implied_plan(old_steps),
        new_steps,
        from: 0,
      )
    }

    child = child.with_implied_plan(old_steps).replanned(new_steps)
  }
}

pub fn Song.resize(edit self, beats: RoundLength) {
  claim self == Song { ..old self, beats, children: @children }
  claim every kid: Kid {
    @child(kid).is_replanned(
      (old self).child(kid).with_implied_plan(@belt_steps()).resized(beats),
      @belt_steps(),
      from: 0,
    )
  }

  belt_steps = @belt_steps()
  for at, edit child in @children {
    invariant every done in 0..at {
      @children[done].is_replanned(
        (old @children)[done].with_implied_plan(belt_steps).resized(beats),
        belt_steps,
        from: 0,
      )
    }

    child = child.with_implied_plan(belt_steps)
    child.set_round(beats, belt_steps)
  }

  @beats = beats
}

// Something that can be done to one child.
pub type Change =
  | speed(beat: Size, speed: Speed)
  | limit(Limit)
  | on_belt(Bool)
  | wish(Request)
  | follow_wish
  | remove_plan(Request)

// A wish that the planner refuses leaves the routine as it was. A plan that the routine only
// implied is written down first, so that it lasts like any other.
pub fn Song.change(edit self, kid: Kid, change: Change) {
  spec before = (old self).child(kid).with_implied_plan((old self).belt_steps())
  claim self == Song { ..old self, children: @children }
  claim every other: Kid { other == kid or @child(other) == (old self).child(other) }
  claim match change {
    :speed(beat, speed) => @child(kid).is_redrawn(before, beat, speed, @belt_steps())
    :limit(limit) => @child(kid).limit == limit
      and @child(kid).is_replanned(before.slowed(limit), @belt_steps(), from: 0)
    :on_belt(is_on_belt) => @child(kid).is_on_belt == is_on_belt
    :wish(wish) => wish.meeting >= @beats or @child(kid).wish == wish
    :follow_wish => @child(kid).is_given_wish(before, @belt_steps())
    :remove_plan(plan) => not before.plans.has(plan)
      or @child(kid).is_replanned(before.without(plan), @belt_steps(), from: plan.meeting)
  }

  // No beat changes unless it was asked to, or belongs to a plan that's worked out afresh.
  claim every at, was in before.routine.speeds {
    now = @child(kid).routine.speeds[at]
    match change {
      :speed(beat, speed) if beat == at => now == speed.clamp(-before.limit, before.limit)
      :speed(beat, _) => now == was or @child(kid).is_planned(at, from: beat)
      :limit(limit) => now == was.clamp(-limit, limit) or @child(kid).is_planned(at, from: 0)
      :follow_wish => now == was
        or before.wish.start <= at < before.start_of_next_plan()
        or @child(kid).is_planned(at, from: before.wish.meeting)
      :remove_plan(plan) if before.plans.has(plan) and plan.start <= at <= plan.meeting => now == 60
      :remove_plan(plan) => now == was or @child(kid).is_planned(at, from: plan.meeting)
      else => now == was
    }
  }

  // The harm: a plan ends though it wasn't replaced, removed or drawn over.
  claim every plan in before.plans {
    @child(kid).plans.has(plan) or match change {
      :speed(beat, _) => plan.start <= beat <= plan.meeting
      :follow_wish => plan.start <= before.wish.meeting and before.wish.start <= plan.meeting
      :remove_plan(removed) => plan == removed
      else => false
    }
  }

  claim if change is :limit(_) | :remove_plan(_) { @child(kid).is_on_belt == before.is_on_belt }
  claim if change is :limit(_) | :on_belt(_) | :wish(_) { @child(kid).plans == before.plans }
  claim change is :limit(_) or @child(kid).limit == before.limit

  belt_steps = @belt_steps()
  edit child = @children[Int(kid)]
  child = child.with_implied_plan(belt_steps)
  match change {
    :speed(beat, speed) => child.set_speed(beat, speed, belt_steps)
    :limit(limit) => child.set_limit(limit, belt_steps)
    :on_belt(is_on_belt) => child.set_on_belt(is_on_belt)
    :wish(wish) => child.set_wish(wish)
    :follow_wish => child = child.following_wish(belt_steps)
    :remove_plan(plan) => child.remove_plan(plan, belt_steps)
  }
}
