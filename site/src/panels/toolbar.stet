// The buttons that act on the whole song.
import browser
import icons { Icon }
import worker
import widgets/menus
import ../playback/wav
import ../rules/scenes { Scene }
import ../rules/surprise
import ../state/keeping
import ../state/studio
import ../state/transport

fn open_scene(scene: Scene) {
  studio.change(it => it = scene.song())
  transport.seek(0.0)
}

fn surprise_me() {
  seed = u64(Random.below(1 << 32))
  studio.change(it => surprise.surprise(edit it, seed))
  transport.seek(0.0)
}

action download() {
  skip if running

  piece = studio.piece
  bytes = await worker.run(() => wav.wav_of(piece)) else wav.wav_of(piece)
  Files.download(File([Uint8Array(bytes)], "walkway.wav", type: "audio/wav"))
}

pub view Toolbar() {
  <div class="row toolbar">
    <menus.Menu>
      view label() { <Icon name={icons.clapperboard}/>"Scenes" }
      for scene in Scene.all {
        <menus.MenuItem on.click={open_scene(scene)}>{scene.title}</menus.MenuItem>
      }
    </menus.Menu>
    <button on.click={surprise_me()}><Icon name={icons.dices}/>"Surprise me"</button>
    <button
      class="icon ghost"
      aria-label="Undo"
      data-tip="Undo"
      disabled={not studio.history.can_undo()}
      on.click={studio.undo_change()}
    >
      <Icon name={icons.undo_2}/>
    </button>
    <button
      class="icon ghost"
      aria-label="Redo"
      data-tip="Redo"
      disabled={not studio.history.can_redo()}
      on.click={studio.redo_change()}
    >
      <Icon name={icons.redo_2}/>
    </button>
    <button class="ghost" on.click={keeping.copy_link()}>
      <Icon name={icons.link}/>"Copy link"
    </button>
    <button
      class="ghost"
      data-tip="Download {wav.rounds} rounds as a WAV file"
      aria-busy={download.running}
      on.click={download()}
    >
      <Icon name={icons.download}/>"Save sound"
    </button>
  </div>
}
