import random { Rng }
import test_tabs { BrowserTab, css, open_blank_tab, open_tab, wait }
import ../helpers {
  UnopenedSpeakers, belt_print, copied_link, listed_plans, open_earlier, open_scene,
  open_with_two_plans, speeds,
}
import ./speakers { Speakers }

with test_tabs, Speakers = UnopenedSpeakers {}

const field = "Phrase on the belt"

fn shared_address() -> Text {
  tab = open_tab("/", browser: "sender")
  tab.type(field, "Olé")
  tab.press_in("Beat 1", "up")
  copied_link(tab)
}

fn friend_with_a_song() -> BrowserTab {
  tab = open_tab("/", browser: "friend")
  tab.type(field, "Mine")
  tab
}

// Whether someone who comes back later finds this song, on the belt or in the menu.
fn can_get_back(words: Str, browser: Str) -> Bool {
  tab = open_tab("/", browser: browser)
  if tab.value(field) != words {
    tab.click("Scenes")
    if tab.texts(css(".earlier .title")).first_where(it => it.ends_with(words)) is some(title) {
      tab.click(css(".earlier .title", text: title))
    }
  }

  is_back = tab.value(field) == words
  tab.close()
  is_back
}

test "the song is still there after a reload" {
  tab = open_tab("/")
  tab.type(field, "Hold on")
  tab.press_in("Beat 2", "down")
  tab.reload()
  expect belt_print(tab) == "HOLDON" and speeds(tab) == "90×1 80×1 90×6 0×4 60×4"
}

test "a link carries the song, and merely opening it doesn't cost a friend their own" {
  tab = friend_with_a_song()
  tab.visit(shared_address())
  expect tab.value(field) == "Olé" and speeds(tab) == "100×1 90×7 0×4 60×4"
  expect open_tab("/", browser: "friend").value(field) == "Mine"
  tab.reload()
  expect tab.value(field) == "Olé"
  tab.click("Undo")
  expect tab.value(field) == "Mine"
}

test "changes to a shared song outlast a reload" {
  tab = open_tab(shared_address(), browser: "friend")
  tab.type(field, "Ours")
  tab.reload()
  expect tab.value(field) == "Ours" and speeds(tab) == "100×1 90×7 0×4 60×4"
}

test "a link that's cut short is explained" {
  tab = friend_with_a_song()
  tab.visit(shared_address().first_bytes(200))
  expect tab.has_text(css(".toast"), "doesn't hold a whole song") and tab.value(field) == "Mine"
}

test "a saved song whose routines don't fill its round isn't opened" {
  tab = open_blank_tab()
  broken = json.encode(Scene.chord.song()).replace(`"beats":16`, `"beats":12`)
  tab.store(:local, "song", broken)
  tab.visit("/")
  expect tab.value(field) == "The moving walkway is ending"
}

test "two tabs each keep the song that they're working on, and the last change is saved" {
  (first, second) = (open_tab("/"), open_tab("/"))
  first.type(field, "One")
  second.type(field, "Two")
  expect first.value(field) == "One"
  expect open_tab("/").value(field) == "Two"
}

test "a shared song starts from the top" {
  tab = friend_with_a_song()
  tab.click("Go to beat 7")
  tab.visit(shared_address())
  expect tab.value(field) == "Olé" and tab.texts(css(".clock")) == ["Round 1 · Beat 1 of 16"]
}

test "listening to a scene doesn't cost someone their own song" {
  tab = friend_with_a_song()
  open_scene(tab, "One big chord")
  tab.close()
  expect can_get_back("Mine", "friend")
}

test "slowing down a shared song doesn't cost a friend their own" {
  friend_with_a_song().close()
  tab = open_tab(shared_address(), browser: "friend")
  tab.type("Tempo", "60")
  tab.close()
  expect can_get_back("Mine", "friend")
}

test "nor does going back to a shared song by Redo" {
  tab = friend_with_a_song()
  tab.visit(shared_address())
  tab.click("Undo")
  tab.click("Redo")
  tab.close()
  expect can_get_back("Mine", "friend")
}

test "a change in a tab that was left open doesn't erase what was made in another" {
  forgotten = open_tab("/", browser: "friend")
  friend_with_a_song().close()
  forgotten.click("Gran sings")
  expect can_get_back("Mine", "friend")
}

type Step = write | mute_gran | scene | surprise | link | undo | undo_and_redo | reload | other_tab

// Each step once, in any order. Loading a page is slow, so there are a few long runs of these.
fn shuffled_steps(edit rng: Rng) -> List<Step> {
  var steps: List<Step> = Step.all
  rng.shuffle(edit steps)
  steps
}

test "a song is lost only by writing over it or undoing it" {
  set_time_limit(120s)
  var rng = random.new(u64(each(0..10)))
  steps = shuffled_steps(edit rng) + shuffled_steps(edit rng) + shuffled_steps(edit rng)
  link = "/#song=" + codec.base64_url(json.encode(Scene.mischief.song()))
  var tabs = [open_tab("/", browser: "friend"), friend_with_a_song()]
  var made: List<Text> = ["Mine"]
  for number, step in steps {
    tab = tabs[1]
    shown = tab.value(field)
    if step is :write | :undo { made.retain(words => words != shown) }
    match step {
      :write => {
        tab.type(field, "Song {number}")
        made.push("Song {number}")
      }
      :mute_gran => tab.click("Gran sings")
      :scene => open_scene(tab, "Just Gran")
      :surprise => tab.click("Surprise me")
      :link => tab.visit(link)
      :undo => if tab.is_enabled("Undo") { tab.click("Undo") }
      :undo_and_redo => if tab.is_enabled("Undo") {
        tab.click("Undo")
        tab.click("Redo")
      }
      :reload => tab.reload()
      :other_tab => tabs.reverse()
    }
  }

  for tab in tabs { tab.close() }
  for words in made { expect can_get_back(words, "friend") }
}

fn songs_in_menu(tab: BrowserTab) -> List<Text> {
  tab.click("Scenes")
  listed = tab.texts(css(".earlier .title"))
  tab.press("escape")
  listed
}

test "the earlier songs are listed newest first, and a song's own edits aren't among them" {
  tab = friend_with_a_song()
  tab.press_in("Beat 1", "up")
  tab.click("Undo")
  expect songs_in_menu(tab) == []
  open_scene(tab, "One big chord")
  open_scene(tab, "Just Gran")
  tab.type(field, "Another")
  open_earlier(tab, "1. Mine")
  expect tab.value(field) == "Mine" and songs_in_menu(tab) == ["2. Another", "1. Mine"]
}

test "a run of surprises sets aside only the routines that were there before it" {
  tab = friend_with_a_song()
  tab.press_in("Beat 1", "up")
  for _ in 0..3 { tab.click("Surprise me") }
  tab.reload()
  expect songs_in_menu(tab) == ["1. Mine"]
  open_earlier(tab, "1. Mine")
  expect speeds(tab) == "100×1 90×7 0×4 60×4"
}

test "a song that can't be set aside stays saved until it can" {
  tab = friend_with_a_song()
  tab.set_storage_full(true)
  open_scene(tab, "Just Gran")
  tab.click("Gran sings")
  expect (tab.stored(:local, "song") else "").contains("Mine")
  tab.set_storage_full(false)
  tab.type(field, "Next")
  tab.reload()
  expect tab.value(field) == "Next" and songs_in_menu(tab) == ["1. Mine"]
}

test "a song is set aside even by a tab that was asleep when it was saved" {
  tab = open_tab("/", browser: "friend")
  var unheard = Scene.empty.song()
  unheard.rewrite("Mine")
  tab.store(:local, "song", json.encode(unheard), is_heard: false)
  tab.click("Gran sings")
  expect songs_in_menu(tab) == ["1. Mine"]
}

test "an earlier song shows its round, its tempo and who's on the belt, even with no words" {
  tab = open_tab("/")
  tab.type(field, each("", "  "))
  open_scene(tab, "Just Gran")
  tab.type("Round", "12 beats")
  tab.type("Tempo", "60")
  open_scene(tab, "There and back again")
  tab.click("Scenes")
  expect tab.texts(css(".earlier > *")) == [
    "2. Please stand on the right",
    "12 beats · tempo 60 · just Gran",
    "1. No words",
    "16 beats · tempo 88 · Gran, Mia, Theo and Juno",
  ]
}

test "an earlier song keeps its plans" {
  tab = open_with_two_plans()
  plans = listed_plans(tab)
  open_scene(tab, "One big chord")
  tab.reload()
  open_earlier(tab, "1. Please stand on the right")
  expect listed_plans(tab) == plans and plans.size == 2
}

fn surprise_twice(tab: BrowserTab) {
  tab.click("Surprise me")
  tab.click("Surprise me")
}

fn save_sound(tab: BrowserTab) {
  tab.click("Save sound")
  wait(1s)
}

fn saved_song(tab: BrowserTab) -> Song { json.decode<Song>(tab.stored(:local, "song") else "") }

fn shelved_songs(tab: BrowserTab) -> List<Song> {
  json.decode<Shelf>(tab.stored(:local, "shelf") else return []).songs
}

test "a surprise is kept once its sound is saved or its link copied, and is dropped if only heard" {
  set_time_limit(120s)
  tab = open_tab("/")
  surprise_twice(tab)
  second = saved_song(tab)
  save_sound(tab)
  surprise_twice(tab)
  fourth = saved_song(tab)
  tab.click("Copy link")
  surprise_twice(tab)
  tab.reload()
  expect songs_in_menu(tab).size == 2 and shelved_songs(tab) == [second, fourth]
  open_earlier(tab, "1. The moving walkway is ending")
  save_sound(tab)
  files = tab.downloads()
  expect files.size == 2 and files[0].body == files[1].body
}

test "a surprise is kept even if the next comes before its sound is ready" {
  set_time_limit(120s)
  tab = open_tab("/")
  tab.type("Round", "8 beats")
  tab.click("Surprise me")
  first = saved_song(tab)
  tab.click("Save sound")
  expect tab.downloads().is_empty()
  surprise_twice(tab)
  expect shelved_songs(tab)[1..] == [first]
}

test "a surprise whose link was copied is kept when Undo or Redo leaves it" {
  tab = open_tab("/")
  surprise_twice(tab)
  tab.click("Undo")
  first = saved_song(tab)
  tab.click("Copy link")
  tab.click(each("Undo", "Redo"))
  surprise_twice(tab)
  expect shelved_songs(tab) == [first]
}

test "a surprise whose link was copied is like any song: it's set aside as it was last changed" {
  tab = open_tab("/")
  tab.click("Surprise me")
  tab.click("Copy link")
  tab.type(field, "Mine")
  tab.click("Copy link")
  tab.click("Gran sings")
  tab.click("Copy link")
  tab.click("Undo")
  expect songs_in_menu(tab) == []
  surprise_twice(tab)
  expect songs_in_menu(tab) == ["1. Mine"]
}

test "a surprise from before a reload is kept like any song" {
  tab = open_tab("/")
  tab.click("Surprise me")
  first = saved_song(tab)
  tab.reload()
  surprise_twice(tab)
  expect songs_in_menu(tab).size == 1 and shelved_songs(tab) == [first]
}

test "a surprise that's only heard is dropped, however long it's heard for" {
  tab = open_tab("/")
  tab.click("Surprise me")
  wait(10m)
  tab.click("Surprise me")
  expect songs_in_menu(tab) == []
}

test "a surprise is kept if its link is copied in another tab, even once it's been dropped" {
  maker = open_tab("/")
  maker.click("Surprise me")
  (other, first) = (open_tab("/"), saved_song(maker))
  if each(false, true) { maker.click("Surprise me") }
  other.click("Copy link")
  other.close()
  maker.click("Surprise me")
  expect shelved_songs(maker) == [first]
}

test "a surprise is kept if there was no room when its link was copied" {
  tab = open_tab("/")
  tab.click("Surprise me")
  first = saved_song(tab)
  tab.set_storage_full(true)
  tab.click("Copy link")
  if each(false, true) { tab.click("Surprise me") }
  tab.set_storage_full(false)
  tab.click("Surprise me")
  expect shelved_songs(tab) == [first]
}

test "copying the link of a shared song sets nothing aside" {
  tab = friend_with_a_song()
  tab.visit(shared_address())
  tab.click("Copy link")
  expect songs_in_menu(tab) == [] and open_tab("/", browser: "friend").value(field) == "Mine"
}

type Move = surprise | copy_link | undo | redo | edit_it | scene | link | reload | other_tab

// A move's odds are its share of this list.
const moves: List<Move> =
  Move.all + [Move.surprise, :surprise, :surprise, :copy_link, :copy_link, :undo, :other_tab]

test "a surprise whose link was copied, in any tab, is lost only by writing over it" {
  set_time_limit(120s)
  var rng = random.new(u64(each(0..8)))
  link = "/#song=" + codec.base64_url(json.encode(Scene.mischief.song()))
  var tabs = [open_tab("/"), open_tab("/")]
  tabs[1].click("Surprise me")
  tabs[0].reload()
  var made: List<Song> = [saved_song(tabs[1])], wanted = List<Song>()
  for _ in 0..40 {
    tab = tabs[1]
    before = saved_song(tab)
    var if_edited = copy before
    if_edited.is_gran_heard = not before.is_gran_heard
    match moves[rng.below(moves.size)] {
      :surprise => {
        tab.click("Surprise me")
        made.push(saved_song(tab))
      }
      :copy_link => {
        code = copied_link(tab).trim_prefix("/#{link_prefix}")
        copied = song_in_link(code) else panic("the link holds no song")
        if made.has(copied) { wanted.push(copied) }
      }
      :undo => if tab.is_enabled("Undo") { tab.click("Undo") }
      :redo => if tab.is_enabled("Redo") { tab.click("Redo") }
      :edit_it => tab.click("Gran sings")
      :scene => open_scene(tab, "Just Gran")
      :link => tab.visit(link)
      :reload => tab.reload()
      :other_tab => tabs.reverse()
    }

    // Undoing or redoing an edit writes over a song, just as making it does.
    if saved_song(tab) == if_edited { wanted.retain(piece => piece != before) }
    kept = shelved_songs(tab) + [saved_song(tab)]
    expect wanted.all(piece => kept.has(piece))
  }
}
