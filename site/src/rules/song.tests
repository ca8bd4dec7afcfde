import ./scenes { Scene }
import ./speed { Gait }

// Walks beside Gran a beat at a time, and lists the beats that begin with the two together.
fn beats_in_step(moves: Routine, tiles: Int, rounds: Int) -> List<Int> {
  var together = List<Int>(), lead = 0, beat = 0
  for _ in 0..rounds {
    for pace in moves.speeds {
      if lead % (tiles * 60) == 0 and pace == 60 { together.push(beat) }
      lead += Int(pace) - 60
      beat += 1
    }
  }

  together
}

test "a plan meets Gran in every round, and still does on a belt of another length" {
  (first, second) = (each(8, 12, 16), each(8, 12, 16))
  var piece = Song("la ".repeat(first), List.filled(16, Note.g), 16)
  piece.change(:theo, :wish(Request { harmony: 120, start: 0, meeting: 14, may_reverse: true }))
  piece.change(:theo, :follow_wish)
  expect beats_in_step(piece.child(:theo).routine, first, 3) == [14, 15, 30, 31, 46, 47]
  piece.rewrite("la ".repeat(second))
  expect beats_in_step(piece.child(:theo).routine, second, 3) == [14, 15, 30, 31, 46, 47]
}

test "a plan that needs a lap is kept as it was if the belt grows too long for it" {
  var piece = Song("la ".repeat(8), List.filled(16, Note.g), 8)
  piece.change(:mia, :limit(60))
  piece.change(:mia, :wish(Request { harmony: -60, start: 0, meeting: 4, may_reverse: true }))
  piece.change(:mia, :follow_wish)
  expect piece.child(:mia).routine.speeds == [-60, -60, -60, -60, 60, 60, 60, 60]
  before = piece.child(:mia)
  piece.rewrite("la ".repeat(16))
  expect piece.child(:mia) == before and not before.is_following_wish(piece.belt_steps())
}

test "a plan that one belt has no room for is taken up again on the next" {
  var piece = Song("la ".repeat(12), List.filled(16, Note.g), 8)
  piece.change(:mia, :limit(60))
  piece.change(:mia, :wish(Request { harmony: -60, start: 0, meeting: 6, may_reverse: true }))
  piece.change(:mia, :follow_wish)
  piece.rewrite("la ".repeat(16))
  expect beats_in_step(piece.child(:mia).routine, 16, 1) == []
  piece.rewrite("la ".repeat(8))
  expect piece.child(:mia).routine.speeds == [-60, -60, -60, -60, 60, 60, 60, 60]
}

test "a child who's off the belt keeps their plan, but isn't put on it by a new phrase" {
  var piece = Scene.announcement.song()
  piece.change(:theo, :on_belt(false))
  piece.rewrite("la ".repeat(16))
  var on_belt = Scene.announcement.song()
  on_belt.rewrite("la ".repeat(16))
  on_belt.change(:theo, :on_belt(false))
  expect piece == on_belt and beats_in_step(piece.child(:theo).routine, 16, 1) == [12, 13, 14, 15]
}

test "a new belt leaves alone a plan that was drawn over, or that's over the limit" {
  var piece = Scene.announcement.song()
  piece.change(:theo, :speed(0, 45))
  piece.change(:juno, :limit(90))
  before = [piece.child(:theo), piece.child(:juno)]
  piece.rewrite("la ".repeat(16))
  expect [piece.child(:theo), piece.child(:juno)] == before
}

test "a song that was saved without its plans still has them worked out for a new belt" {
  saved = json.encode(Scene.announcement.song()).replace(`"plan":`, `"unknown":`)
  var piece = json.decode<Song>(saved)
  expect piece.child(:theo).plan is none
  piece.rewrite("la ".repeat(16))
  expect beats_in_step(piece.child(:theo).routine, 16, 1) == [12, 13, 14, 15]
}

type Belt = short | middling | long
type Meeting = Int where 1 <= it <= 11

fn Belt.tiles(self) -> Int { 8 + 4 * Int(self) }

// All that can be done to a song without touching a child's beats.
type Aside =
  | look_at(harmony: Gait, meeting: Meeting, may_reverse: Bool)
  | raise_limit
  | on_belt(Bool)
  | lengthen_round
  | write(Belt)

fn Aside.apply(self, edit piece: Song) {
  match self {
    :look_at(harmony, meeting, may_reverse) =>
      piece.change(:mia, :wish(Request { harmony: harmony.speed, start: 0, meeting, may_reverse }))
    :raise_limit => piece.change(:mia, :limit(120))
    :on_belt(is_on_belt) => piece.change(:mia, :on_belt(is_on_belt))
    :lengthen_round => piece.resize(16)
    :write(belt) => piece.rewrite("la ".repeat(belt.tiles()))
  }
}

// Gives Mia this plan on a new song, unless it can't be done.
fn planned_song(request: Request, limit: Limit, belt: Belt) -> Song? {
  var piece = Song("la ".repeat(belt.tiles()), List.filled(16, Note.g), 12)
  piece.change(:mia, :limit(limit))
  piece.change(:mia, :wish(request))
  piece.change(:mia, :follow_wish)
  if piece.child(:mia).is_on_belt { piece } else { none }
}

test "whatever else is done, a plan meets Gran on each belt that has room for it" (
  first: Belt,
  harmony: Gait,
  meeting: Meeting,
  may_reverse: Bool,
  asides: List<Aside>,
) {
  set_time_limit(120s)
  request = Request { harmony: harmony.speed, start: 0, meeting, may_reverse }
  var piece = planned_song(request, 90, first) else return
  var belt = first
  for aside in asides {
    aside.apply(edit piece)
    :write(next) = aside else continue
    mia = piece.child(:mia)
    if next != belt and planned_song(request, mia.limit, next) is not none {
      expect beats_in_step(mia.routine, next.tiles(), 1).has(meeting)
      expect mia.routine.speeds[0] == harmony.speed
    }

    belt = next
  }
}
