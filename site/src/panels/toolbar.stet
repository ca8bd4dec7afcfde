// The buttons that act on the whole song.
import browser
import icons { Icon }
import unicode
import worker
import widgets/menus
import ../playback/wav
import ../rules/scenes { Scene }
import ../rules/song { Kid, Song }
import ../rules/surprise
import ../state/keeping
import ../state/studio
import ./wording { list_text }

fn surprise_me() {
  var made = studio.piece
  surprise.surprise(edit made, u64(Random.below(1 << 32)))
  studio.act(:surprise(made, made_from: studio.piece))
}

action download() {
  skip if running

  piece = studio.piece
  keeping.like(piece)
  bytes = await worker.run(() => wav.wav_of(piece)) else wav.wav_of(piece)
  Files.download(File([Uint8Array(bytes)], "walkway.wav", type: "audio/wav"))
}

fn title_of(piece: Song) -> Str {
  if unicode.trim(piece.words).is_empty() { "No words" } else { piece.words }
}

fn details_of(piece: Song) -> Text {
  children = Kid.all.filter(kid => piece.child(kid).is_on_belt).map(kid => Text(kid.title))
  people = if children.is_empty() { "just Gran" } else { list_text([Text("Gran")] + children) }
  "{piece.beats} beats · tempo {piece.tempo} · {people}"
}

// They're numbered, since several may have the same phrase.
view EarlierSongs() {
  if keeping.earlier_songs.is_empty() { return }
  <div role="group" aria-label="Your earlier songs">
    <p class="heading" aria-hidden="true">"Your earlier songs"</p>
    for at, earlier in reverse keeping.earlier_songs key at {
      <menus.MenuItem on.click={studio.act(:open(earlier))}>
        <span class="earlier">
          <span class="title">"{at + 1}. {title_of(earlier)}"</span>
          " "
          <small class="details">{details_of(earlier)}</small>
        </span>
      </menus.MenuItem>
    }
  </div>
}

pub view Toolbar() {
  <div class="row toolbar">
    <menus.Menu>
      view label() { <Icon name={icons.clapperboard}/>"Scenes" }
      for scene in Scene.all {
        <menus.MenuItem on.click={studio.act(:open(scene.song()))}>{scene.title}</menus.MenuItem>
      }
      <EarlierSongs/>
    </menus.Menu>
    <button on.click={surprise_me()}><Icon name={icons.dices}/>"Surprise me"</button>
    <button
      class="icon ghost"
      aria-label="Undo"
      data-tip="Undo"
      disabled={not studio.history.can_undo()}
      on.click={studio.act(:undo)}
    >
      <Icon name={icons.undo_2}/>
    </button>
    <button
      class="icon ghost"
      aria-label="Redo"
      data-tip="Redo"
      disabled={not studio.history.can_redo()}
      on.click={studio.act(:redo)}
    >
      <Icon name={icons.redo_2}/>
    </button>
    <button class="ghost" on.click={keeping.copy_link()}>
      <Icon name={icons.link}/>"Copy link"
    </button>
    <button
      class="ghost"
      data-tip="Download {wav.rounds} rounds as a WAV file"
      aria-busy={download.running}
      on.click={download()}
    >
      <Icon name={icons.download}/>"Save sound"
    </button>
  </div>
}
