// Makes up a tune and a set of harmonies for whatever phrase is on the belt.
import random { Rng }
import ../voice/phrase { max_tiles }
import ../voice/recording { Note }
import ./planner { Request }
import ./routine { Beat }
import ./song { Kid, Song, Tune }
import ./speed { Gait, riding, walking }

// These stay close to the pentatonic scale, and so sound well together.
const harmonies = [
  Gait.octave_up,
  Gait.fifth_up,
  Gait.fourth_up,
  Gait.fourth_down,
  Gait.octave_down,
  Gait.back,
]

// The children come in one after another, each on a different harmony, and all meet on one beat.
pub fn surprise(edit piece: Song, seed: u64) {
  var rng = random.new(seed)
  piece.tune = wandering_tune(edit rng)
  var kids: List<Kid> = Kid.all, unused: List<Gait> = harmonies
  rng.shuffle(edit kids)
  rng.shuffle(edit unused)

  meeting = Beat(max(piece.beats * 7 / 8, 1))
  for order, kid in kids {
    limit = piece.child(kid).limit
    harmony = if unused.find_where(it => it.speed.abs() <= limit) is some(at) {
      unused.remove(at)
    } else {
      Gait.walk
    }

    start = Beat(order * meeting / 7)
    wish = Request {
      harmony: harmony.speed,
      start,
      meeting,
      may_reverse: true,
      keeps_in_tune: true,
    }

    piece.change(kid, :wish(wish))
    for plan in piece.child(kid).plans.reversed() { piece.change(kid, :remove_plan(plan)) }
    for beat in 0..start { piece.change(kid, :speed(Size(beat), riding)) }
    piece.change(kid, :follow_wish)

    // A child who can't get back from that in tune walks with Gran, which can always be done.
    if not piece.child(kid).is_following_wish(piece.belt_steps()) {
      piece.change(kid, :wish(Request { ..wish, harmony: walking, start: 0 }))
      piece.change(kid, :follow_wish)
    }
  }
}

fn wandering_tune(edit rng: Rng) -> Tune {
  var notes = List<Note>(), at = Int(Note.g)
  for _ in 0..max_tiles {
    notes.push(Note.all[at])
    at = (at + rng.below(5) - 2).clamp(0, Note.all.size - 1)
  }

  notes
}
