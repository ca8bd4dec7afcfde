// The songs that someone has made and then moved on from, oldest first.
import json { Json }
import ./scenes { Scene }
import ./song { Song }

const ready_made = Scene.all.map(scene => scene.song())

pub type Shelf { pub readonly songs: List<Song> = [] }
  // Nothing ever falls off it.
  claim every method {
    every earlier in old @songs { @songs.has(earlier) }
  }

pub Shelf is Json { is_saved = true }

pub fn Shelf.new() -> Shelf { Shelf {} }

// A scene that hasn't been changed takes no room, since it can always be opened again.
pub fn Shelf.put(edit self, piece: Song) {
  claim @songs.has(piece) or ready_made.has(piece)

  if not ready_made.has(piece) and not @songs.has(piece) { @songs.push(piece) }
}

test "a song is shelved once, and a scene only if it has been changed" {
  var shelf = Shelf(), slower = Scene.chord.song()
  slower.tempo = 60
  for piece in [Scene.chord.song(), slower, slower] { shelf.put(piece) }
  expect shelf.songs == [slower]
}
