import ../rules/routine { steady_walk }

const playing = Orders {
  takes: 1,
  parts: [Part { routine: steady_walk, is_heard: true }],
  is_playing: true,
  cue: Cue { count: 1, beats: 2.5 },
}

const nothing = Orders { ..playing, takes: 0, parts: [], is_playing: false }

fn blank(beat_samples: Int) -> Tape {
  Tape { samples: List.filled(8 * beat_samples, F32(0.0)), beat_samples }
}

fn play(edit player: Player, frames: Size) {
  var block = List.filled(2 * frames, F32(0.0))
  player.fill(edit block)
}

// It has played from its cue to the start of beat 3, counted from 0.
fn started() -> Player {
  var player = Player()
  obey(edit player, playing, nothing, blank(100))
  play(edit player, 50)
  player
}

test "the sound waits for its first tape, and then starts from the cue" {
  var player = Player()
  waiting = Orders { ..playing, takes: 0 }
  obey(edit player, waiting, nothing, none)
  play(edit player, 500)
  expect not player.is_playing
  obey(edit player, playing, waiting, blank(100))
  expect player.beats() == 2.5 and player.is_playing
}

test "every later cue is followed, even one for the same place" {
  var player = started()
  beats = each(0.0, 2.5, 40.25)
  obey(edit player, Orders { ..playing, cue: Cue { count: 2, beats } }, playing, none)
  expect player.beats() == beats
}

test "a new tape goes on from the same beat, unless it comes with a cue" {
  var player = started()
  slower = Orders { ..playing, takes: 2 }
  obey(edit player, slower, playing, blank(400))
  play(edit player, 100)
  expect player.beats() == 3.25
  obey(
    edit player,
    Orders { ..playing, takes: 3, cue: Cue { count: 2, beats: 1.5 } },
    slower,
    blank(2),
  )
  expect player.beats() == 1.5
}
