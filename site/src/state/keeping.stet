// Keeps the song in this browser, and carries one in a link.
import browser
import codec
import json
import router
import storage
import widgets/toasts
import ../rules/scenes { Scene }
import ../rules/shelf { Shelf }
import ../rules/song { Song }
import ./studio

const link_prefix = "song="

live saved = storage.slot("song", Scene.announcement.song())
live shelved = storage.slot("shelf", Shelf())

// The songs whose sound has been saved, or whose link has been asked for. They're stored because
// only the tab that made a surprise knows it for one, and it may be liked in another.
live liked = storage.slot("liked", Shelf(), shows_notice: false)

pub live earlier_songs = @shelved.value.songs

pub fn last_song() -> Song { @saved.value }

// A song is saved over only by a change to that same song. Any other is shelved first, such as one
// that another tab has saved, or the one from before a scene or a link.
pub fn keep(piece: Song, changed_from: Song?) {
  @saved.read_again()
  replaced = @saved.value
  if replaced != changed_from {
    @shelved.change(it => it.put(replaced))
    if @shelved.has_failed { return }
  }

  @saved.set(piece)

  // Once a shared song has been changed it's this person's own, so a reload mustn't open the link.
  if not router.fragment().is_empty() { router.replace("#") }
}

pub fn like(piece: Song) {
  @liked.change(it => it.put(piece))

  // This tab may have been left showing a surprise that another has since dropped.
  @saved.read_again()
  if piece != @saved.value and router.fragment().is_empty() { @shelved.change(it => it.put(piece)) }
}

pub fn is_liked(piece: Song) -> Bool {
  @liked.read_again()
  @liked.value.songs.has(piece)
}

fn song_in_link(code: Str) -> Song? {
  bytes = try codec.from_base64_exact(code, codec.base64_url_safe)
  json.try_decode<Song>(try bytes.utf8())
}

task open_link {
  restart on router.fragment()

  fragment = router.fragment()
  code = fragment.strip_prefix(link_prefix) else return
  if song_in_link(code) is some(shared) {
    studio.act(:visit(shared))
  } else {
    toasts.show("That link doesn't hold a whole song. It may have been cut short.", kind: :warning)
  }
}

pub action copy_link() {
  skip if running

  like(studio.piece)
  code = codec.base64_url(json.encode(studio.piece))
  if await Clipboard.write("{window.origin}{window.location.pathname}#{link_prefix}{code}") {
    toasts.show("Copied a link to this song.", kind: :success)
  } else {
    router.replace("#{link_prefix}{code}")
    toasts.show("This browser wouldn't copy the link, so it's in the address bar.", kind: :warning)
  }
}
