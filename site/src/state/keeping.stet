// Says when a song is kept, keeps it in this browser, and carries one in a link.
//
// One song is the saved one, which the page opens on. When another takes its place, it's either
// written over or put on the shelf, which the page lists as the earlier songs.
import browser
import codec
import json
import router
import storage
import widgets/toasts
import ../rules/scenes { Scene }
import ../rules/shelf { Shelf }
import ../rules/song { Song }
import ./studio

const link_prefix = "song="

// Why one song takes the place of another.
pub type Reason =
  | edited
  | undone_or_redone
  // A scene or an earlier song was opened.
  | opened
  // It was made from the song on show, along with any draft that was on that.
  | surprised(made_from: Song)

live saved = storage.slot("song", Scene.announcement.song())
live shelved = storage.slot("shelf", Shelf())

// The songs whose sound has been saved, or whose link has been asked for. They're stored because
// only the tab that made a surprise knows it for one, and it may be liked in another.
live liked = storage.slot("liked", Shelf(), shows_notice: false)

// Every surprise since the page was loaded, since Undo can bring back any of them.
var surprises = List<Song>()

pub live earlier_songs = @shelved.value.songs

pub fn last_song() -> Song { @saved.value }

// Whether the saved song goes on the shelf when this tab leaves the song `left`.
fn is_worth_shelving(stored: Song, left: Song, reason: Reason) -> Bool {
  // It isn't the song that's being left. Another tab saved it, or this one was showing a link.
  if stored != left { return true }

  match reason {
    :edited => false
    :opened => true
    // One surprise just takes the place of another, or a run of them would bury the earlier songs.
    :surprised(made_from) => made_from != @surprises.last() or is_liked(made_from)
    // Undo and Redo are like edits, but they too can lead from one surprise to another.
    :undone_or_redone => @surprises.has(left) and is_liked(left)
  }
}

pub fn save(piece: Song, in_place_of: Song, reason: Reason) {
  @saved.read_again()
  stored = @saved.value
  must_shelve = is_worth_shelving(stored, in_place_of, reason)
  if reason is :surprised(_) { @surprises.push(piece) }
  if must_shelve {
    @shelved.change(it => it.put(stored))
    if @shelved.has_failed { return }
  }

  @saved.set(piece)

  // Once a shared song has been changed it's this person's own, so a reload mustn't open the link.
  if is_showing_link() { router.replace("#") }
}

pub fn like(piece: Song) {
  @liked.change(it => it.put(piece))

  // If this isn't the saved song, another tab has replaced it, and may have dropped it as a
  // surprise that nobody liked. Or else it's only being visited, and its link will open it again.
  @saved.read_again()
  if piece != @saved.value and not is_showing_link() { @shelved.change(it => it.put(piece)) }
}

fn is_liked(piece: Song) -> Bool {
  @liked.read_again()
  @liked.value.songs.has(piece)
}

// A link's song is in the address's fragment, which stays there until a song is next saved.
fn is_showing_link() -> Bool { not router.fragment().is_empty() }

fn song_in_link(code: Str) -> Song? {
  bytes = try codec.from_base64_exact(code, codec.base64_url_safe)
  json.try_decode<Song>(try bytes.utf8())
}

task open_link {
  restart on router.fragment()

  fragment = router.fragment()
  code = fragment.strip_prefix(link_prefix) else return
  if song_in_link(code) is some(shared) {
    studio.act(:visit(shared))
  } else {
    toasts.show("That link doesn't hold a whole song. It may have been cut short.", kind: :warning)
  }
}

pub action copy_link() {
  skip if running

  like(studio.piece)
  code = codec.base64_url(json.encode(studio.piece))
  if await Clipboard.write("{window.origin}{window.location.pathname}#{link_prefix}{code}") {
    toasts.show("Copied a link to this song.", kind: :success)
  } else {
    router.replace("#{link_prefix}{code}")
    toasts.show("This browser wouldn't copy the link, so it's in the address bar.", kind: :warning)
  }
}
