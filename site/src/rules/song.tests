import ./scenes { Scene }
import ./speed { Gait }

// Walks beside Gran a beat at a time, and lists the beats that begin with the two together.
fn beats_in_step(moves: Routine, tiles: Int, rounds: Int) -> List<Int> {
  var together = List<Int>(), lead = 0, beat = 0
  for _ in 0..rounds {
    for pace in moves.speeds {
      if lead % (tiles * 60) == 0 and pace == 60 { together.push(beat) }
      lead += Int(pace) - 60
      beat += 1
    }
  }

  together
}

test "a plan meets Gran in every round, and still does on a belt of another length" {
  (first, second) = (each(8, 12, 16), each(8, 12, 16))
  var piece = Song("la ".repeat(first), List.filled(16, Note.g), 16)
  piece.change(:theo, :wish(Request { harmony: 120, start: 0, meeting: 14, may_reverse: true }))
  piece.change(:theo, :follow_wish)
  expect beats_in_step(piece.child(:theo).routine, first, 3) == [14, 15, 30, 31, 46, 47]
  piece.rewrite("la ".repeat(second))
  expect beats_in_step(piece.child(:theo).routine, second, 3) == [14, 15, 30, 31, 46, 47]
}

test "a plan that needs a lap is kept as it was if the belt grows too long for it" {
  var piece = Song("la ".repeat(8), List.filled(16, Note.g), 8)
  piece.change(:mia, :limit(60))
  piece.change(:mia, :wish(Request { harmony: -60, start: 0, meeting: 4, may_reverse: true }))
  piece.change(:mia, :follow_wish)
  expect piece.child(:mia).routine.speeds == [-60, -60, -60, -60, 60, 60, 60, 60]
  before = piece.child(:mia)
  piece.rewrite("la ".repeat(16))
  expect piece.child(:mia) == before and not before.is_following_wish(piece.belt_steps())
}

test "a plan that one belt has no room for is taken up again on the next" {
  var piece = Song("la ".repeat(12), List.filled(16, Note.g), 8)
  piece.change(:mia, :limit(60))
  piece.change(:mia, :wish(Request { harmony: -60, start: 0, meeting: 6, may_reverse: true }))
  piece.change(:mia, :follow_wish)
  piece.rewrite("la ".repeat(16))
  expect beats_in_step(piece.child(:mia).routine, 16, 1) == []
  piece.rewrite("la ".repeat(8))
  expect piece.child(:mia).routine.speeds == [-60, -60, -60, -60, 60, 60, 60, 60]
}

test "a child who's off the belt keeps their plan, but isn't put on it by a new phrase" {
  var piece = Scene.announcement.song()
  piece.change(:theo, :on_belt(false))
  piece.rewrite("la ".repeat(16))
  var on_belt = Scene.announcement.song()
  on_belt.rewrite("la ".repeat(16))
  on_belt.change(:theo, :on_belt(false))
  expect piece == on_belt and beats_in_step(piece.child(:theo).routine, 16, 1) == [12, 13, 14, 15]
}

test "a new belt leaves alone a plan that was drawn over, or that's over the limit" {
  var piece = Scene.announcement.song()
  piece.change(:theo, :speed(0, 45))
  piece.change(:juno, :limit(90))
  before = [piece.child(:theo), piece.child(:juno)]
  piece.rewrite("la ".repeat(16))
  expect [piece.child(:theo), piece.child(:juno)] == before
}

test "a song that was saved without its plans still has them worked out for a new belt" {
  saved = json.encode(Scene.announcement.song()).replace(`"plans":`, `"unknown":`)
  var piece = json.decode<Song>(saved)
  expect piece.child(:theo).plans == []
  piece.rewrite("la ".repeat(16))
  expect beats_in_step(piece.child(:theo).routine, 16, 1) == [12, 13, 14, 15]
}

type Belt = short | middling | long
type Meeting = Int where 1 <= it <= 11

fn Belt.tiles(self) -> Int { 8 + 4 * Int(self) }

// All that can be done to a song without touching a child's beats.
type Aside =
  | look_at(harmony: Gait, meeting: Meeting, may_reverse: Bool)
  | raise_limit
  | on_belt(Bool)
  | lengthen_round
  | write(Belt)

fn Aside.apply(self, edit piece: Song) {
  match self {
    :look_at(harmony, meeting, may_reverse) =>
      piece.change(:mia, :wish(Request { harmony: harmony.speed, start: 0, meeting, may_reverse }))
    :raise_limit => piece.change(:mia, :limit(120))
    :on_belt(is_on_belt) => piece.change(:mia, :on_belt(is_on_belt))
    :lengthen_round => piece.resize(16)
    :write(belt) => piece.rewrite("la ".repeat(belt.tiles()))
  }
}

// Gives Mia this plan on a new song, unless it can't be done.
fn planned_song(request: Request, limit: Limit, belt: Belt) -> Song? {
  var piece = Song("la ".repeat(belt.tiles()), List.filled(16, Note.g), 12)
  piece.change(:mia, :limit(limit))
  piece.change(:mia, :wish(request))
  piece.change(:mia, :follow_wish)
  if piece.child(:mia).is_on_belt { piece } else { none }
}

test "whatever else is done, a plan meets Gran on each belt that has room for it" (
  first: Belt,
  harmony: Gait,
  meeting: Meeting,
  may_reverse: Bool,
  asides: List<Aside>,
) {
  set_time_limit(120s)
  request = Request { harmony: harmony.speed, start: 0, meeting, may_reverse }
  var piece = planned_song(request, 90, first) else return
  var belt = first
  for aside in asides {
    aside.apply(edit piece)
    :write(next) = aside else continue
    mia = piece.child(:mia)
    if next != belt and planned_song(request, mia.limit, next) is not none {
      expect beats_in_step(mia.routine, next.tiles(), 1).has(meeting)
      expect mia.routine.speeds[0] == harmony.speed
    }

    belt = next
  }
}

// A plain model of one child, written from the README's rules. It shares only the planner.
data Model {
  speeds: List<Speed>,
  limit: Limit,
  tiles: Int,
  plans: List<Request>,
  is_on_belt: Bool,
  // The plans that there was no room for, when they were last worked out.
  waiting: Set<Request> = Set(),
}

fn Model.plan_now(self, asked: Request) -> Request? {
  meeting = min(asked.meeting, @speeds.size - 1)
  if asked.start < meeting { Request { ..asked, meeting } } else { none }
}

fn Model.proposed(self, asked: Request) -> List<Speed>? {
  request = try @plan_now(asked)
  proposal = planner.propose(Routine { speeds: @speeds }, request, @limit, 60 * @tiles) catch _ {
    return none
  }

  proposal.routine.speeds
}

fn Model.replan(edit self) {
  @waiting = Set()
  for plan in copy @plans {
    if @proposed(plan) is some(speeds) {
      for beat in plan.start..min(plan.meeting + 1, speeds.size) { @speeds[beat] = speeds[beat] }
    } else {
      @waiting.add(plan)
    }
  }
}

fn Model.give(edit self, new: Request) {
  speeds = @proposed(new) else return
  @plans.retain(plan => plan.meeting < new.start or plan.start > new.meeting)
  for beat in new.start..speeds.size {
    if @plans.any(plan => plan.start == beat) { break }
    @speeds[beat] = speeds[beat]
  }

  @plans.push(new)
  @plans.sort_by(plan => plan.start)
  @is_on_belt = true
}

fn Model.draw(edit self, beat: Int, pace: Speed) {
  drawn = Speed(pace.clamp(-@limit, @limit))
  if @speeds[beat] != drawn {
    @plans.retain(plan => beat < plan.start or beat > plan.meeting)
  }

  @speeds[beat] = drawn
  @is_on_belt = true
}

const named: List<Int> = [120, 100, 90, 80, 75, 72, 60, 45, 40, 30, 0, -30, -60, -90, -120]

fn Model.is_in_tune_on(self, beat: Int) -> Bool {
  @plans.any(plan => plan.keeps_in_tune and plan.start <= beat <= plan.meeting)
}

fn Model.slow(edit self, limit: Limit) {
  @limit = limit
  for beat in 0..@speeds.size {
    var pace = Int(@speeds[beat])
    while pace.abs() > limit or (@is_in_tune_on(beat) and not named.has(pace)) {
      pace += if pace > 0 { -1 } else { 1 }
    }

    @speeds[beat] = Speed(pace)
  }
}

fn Model.remove(edit self, at: Int) {
  plan = @plans.remove(at)
  for beat in plan.start..min(plan.meeting + 1, @speeds.size) { @speeds[beat] = 60 }
}

// A routine that happens to be the proposal for the planner's fields counts as a plan from here on.
fn Model.notice(edit self, wish: Request) {
  var given = copy self
  given.give(wish)
  given.replan()
  if given.speeds == @speeds
      and given.plans.size > @plans.size
      and @speeds[wish.start..wish.meeting].any(pace => pace != 60) {
    @plans = given.plans
  }
}

type Pick = Int where 0 <= it < 24
type Span = Int where 1 <= it <= 8

type Upheaval =
  | limit(Limit)
  | round(RoundLength)
  | write(Belt)
  | reload
  | give(harmony: Gait, start: Pick, span: Span, may_reverse: Bool, keeps_in_tune: Bool)
  | draw(beat: Pick, Gait)
  | remove(Pick)
  | choose(Pick)

fn Upheaval.apply(self, kid: Kid, edit piece: Song, edit model: Model) {
  match self {
    :limit(limit) => {
      piece.change(kid, :limit(limit))
      model.slow(limit)
    }
    :round(beats) => {
      piece.resize(beats)
      model.speeds = List.filled_by(beats, at => model.speeds.get(at) else 60)
    }
    :write(belt) => {
      piece.rewrite("la ".repeat(belt.tiles()))
      model.tiles = belt.tiles()
    }
    :reload => piece = json.decode<Song>(json.encode(piece))
    :give(harmony, pick, span, may_reverse, keeps_in_tune) => {
      start = pick % (piece.beats - 1)
      meeting = min(start + span, piece.beats - 1)
      wish = Request { harmony: harmony.speed, start, meeting, may_reverse, keeps_in_tune }
      piece.change(kid, :wish(wish))
      piece.change(kid, :follow_wish)
      model.give(wish)
    }
    :draw(pick, gait) => {
      piece.change(kid, :speed(pick % piece.beats, gait.speed))
      model.draw(pick % piece.beats, gait.speed)
    }
    :remove(pick) => if model.plans.size > 0 {
      piece.change(kid, :remove_plan(model.plans[pick % model.plans.size]))
      model.remove(pick % model.plans.size)
    }
    :choose(pick) => if model.plans.size > 0 {
      piece.change(kid, :wish(model.plans[pick % model.plans.size]))
    }
  }

  model.replan()
  model.notice(piece.child(kid).wish)
}

test "whatever is done, a child has the model's plans, and meets Gran on each or is warned of" (
  scene: Scene,
  kid: Kid,
  is_on_belt: Bool,
  upheavals: List<Upheaval>,
) {
  set_time_limit(120s)
  var piece = scene.song()
  piece.change(kid, :on_belt(is_on_belt))
  first = piece.child(kid)
  var model = Model {
    speeds: first.routine.speeds,
    limit: first.limit,
    tiles: piece.printed().tiles.size,
    plans: first.plans,
    is_on_belt,
  }

  var in_fields = first.plans.last()
  for upheaval in upheavals {
    upheaval.apply(kid, edit piece, edit model)
    now = piece.child(kid).with_implied_plan(piece.belt_steps())
    expect now.routine.speeds == model.speeds and now.plans == model.plans
    expect now.is_on_belt == model.is_on_belt
    for beat, pace in now.routine.speeds { expect named.has(pace) or not model.is_in_tune_on(beat) }

    gap = (model.speeds.sum(pace => Int(pace)) - 60 * piece.beats) % (60 * model.tiles)
    warning = now.warning(piece.belt_steps())
    expect (warning == :misfit) == (model.waiting.size > 0)
    expect (warning == :drift) == (model.waiting.size == 0 and model.plans.size > 0 and gap != 0)

    together = beats_in_step(now.routine, model.tiles, 3)
    for plan in model.plans.filter(it => not model.waiting.has(it)) {
      meeting = min(plan.meeting, piece.beats - 1)
      expect together.has(meeting) and (gap != 0 or together.has(2 * piece.beats + meeting))
    }

    if upheaval is :give(_, _, _, _, _) | :draw(_, _) | :remove(_) | :choose(_) {
      in_fields = model.plans.first_where(plan => model.plan_now(plan) == now.wish)
    }

    shown = in_fields else continue
    if model.plan_now(shown) is some(in_use) {
      expect now.wish == in_use
    } else if model.plans.count(plan => plan.harmony == shown.harmony) > 1 {
      // At the end of a short round, the fields can't tell these apart.
      in_fields = none
    }
  }
}

test "a harmony that's only being looked at stays in the fields, and isn't taken up" {
  var piece = Scene.announcement.song()
  other = Request { harmony: 80, start: 1, meeting: 5, may_reverse: true }
  piece.change(:mia, :wish(other))
  piece.change(:pip, :wish(Request { ..other, harmony: 60, start: 10, meeting: 12 }))
  piece.resize(8)
  expect piece.child(:mia).routine.speeds == [90, 90, 90, 90, 30, 30, 0, 60]
  expect piece.child(:mia).wish == other and piece.child(:pip).plans == []
}

test "a song that was saved without its plans has them worked out for a new limit or round" {
  saved = json.encode(Scene.announcement.song()).replace(`"plans":`, `"unknown":`)
  var piece = json.decode<Song>(saved)
  piece.change(:mia, :limit(80))
  piece.change(:mia, :limit(120))
  piece.resize(8)
  piece.resize(16)
  kid = each(Kid.mia, Kid.theo, Kid.juno)
  expect piece.child(kid) == Scene.announcement.song().child(kid)
}
