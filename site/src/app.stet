// The page's frame. README.md says where everything else is.
import widgets/toasts { ToastList }
import widgets/tooltips { Tooltips }
import ./panels/children_panel { ChildrenPanel }
import ./panels/controls { Controls }
import ./panels/phrase_panel { PhrasePanel }
import ./panels/toolbar { Toolbar }
import ./picture/stage { Stage }
import ./state/keeping
import ./state/keys
import ./state/speakers { Speakers, WebAudio }

with Speakers = WebAudio {}

// No sound or link leaves the page until its song has been marked as one to keep.
claim before Files.download(_) { keeping.like called }
claim before Clipboard.write(_) { keeping.like called }

view Page() {
  <div class="page dark" on.keydown={keys.press(event)}>
    <header class="masthead">
      <hgroup>
        <h1>"Children on the Moving Walkway"</h1>
        <p>
          "The belt is a tape, and everyone on it is a playhead. Run to sing higher, ride to fall silent, turn back to reverse."
        </p>
      </hgroup>
      <Toolbar/>
    </header>
    <main>
      <section class="panel show" aria-label="The walkway">
        <Stage/>
        <Controls/>
      </section>
      <PhrasePanel/>
      <ChildrenPanel/>
    </main>
    <Tooltips/>
    <ToastList/>
  </div>
}
