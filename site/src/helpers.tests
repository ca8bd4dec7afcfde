// What the page tests share. test/heard_as_shown.py is the test that runs the audio thread.
import test_tabs { BrowserTab, css, open_tab }
import ./state/speakers { Speakers }

// These never get as far as playing, so the page keeps time by itself.
pub data UnopenedSpeakers {}

pub UnopenedSpeakers is Speakers {
  fn open(self) -> Speakers.open { :canceled }
}

pub data NoSpeakers {}

pub NoSpeakers is Speakers {
  fn open(self) -> Speakers.open { :missing }
}

pub fn belt_print(tab: BrowserTab) -> Text { tab.texts(css(".label")).join("").replace(" ", "") }

// The middle of a cell of a grid. Its size and the cell are both given as columns and then rows.
pub fn middle_of(tab: BrowserTab, grid: Str, size: (Int, Int), cell: (Int, Int)) -> (F64, F64) {
  box = tab.bounding_box(grid)
  ((F64(cell.0) + 0.5) * box.width / F64(size.0), (F64(cell.1) + 0.5) * box.height / F64(size.1))
}

pub fn draw(tab: BrowserTab, grid: Str, size: (Int, Int), from: (Int, Int), to: (Int, Int)) {
  (start, end) = (middle_of(tab, grid, size, from), middle_of(tab, grid, size, to))
  tab.point_at(grid, start.0, start.1)
  tab.pointer_down()
  tab.point_at(grid, end.0, end.1)
  tab.pointer_up()
}

// Clicks one cell of a routine of 16 beats. Beats count from 1, and rows from 0 at the top.
pub fn draw_on(tab: BrowserTab, beat: Int, row: Int) {
  draw(tab, css(".grid"), (16, 15), (beat - 1, row), (beat - 1, row))
}

pub fn choose(tab: BrowserTab, name: Str) { tab.click(css("[role=tab] .{name.lower_ascii()}")) }

// The routine on the grid, as runs of a speed, such as "90×8 0×4".
pub fn speeds(tab: BrowserTab) -> Text {
  var runs = List<(Text, Int)>()
  for beat in 1..=tab.count(css(".beat")) {
    speed = tab.attribute("Beat {beat}", "aria-valuenow") else "none"
    if runs.last()?.0 == speed { runs[runs.size - 1].1 += 1 } else { runs.push((speed, 1)) }
  }

  runs.map(((speed, beats)) => "{speed}×{beats}").join(" ")
}

pub fn fill_in(tab: BrowserTab, harmony: Str, start: Int, meeting: Int) {
  tab.type("Harmony", harmony)
  tab.type("From beat", "{start}")
  tab.type("Meet on beat", "{meeting}")
  tab.type("Way back", "forward only")
}

pub fn give(tab: BrowserTab, harmony: Str, start: Int, meeting: Int) {
  fill_in(tab, harmony, start, meeting)
  tab.click(css(".adopt"))
}

// The offer's steps, such as "Beats 7–8: ride: silent".
pub fn offered_steps(tab: BrowserTab) -> List<Text> {
  tab.texts(css(".steps li > *")).chunks(3).map(step => step.join(": "))
}

// Presses Copy link, and gives the link as an address that a tab can open.
pub fn copied_link(tab: BrowserTab) -> Text {
  tab.click("Copy link")
  "/#" + ((tab.copied() else "").cut('#').1 else panic("no link was copied"))
}

pub fn open_scene(tab: BrowserTab, title: Str) {
  tab.click("Scenes")
  tab.click(title)
}

// The title has the song's number, as in "1. Mine".
pub fn open_earlier(tab: BrowserTab, title: Str) {
  tab.click("Scenes")
  tab.click(css(".earlier .title", text: title))
}

pub fn open_just_gran() -> BrowserTab {
  tab = open_tab("/")
  open_scene(tab, "Just Gran")
  tab
}

// Mia meets Gran on beats 7 and 15.
pub fn open_with_two_plans() -> BrowserTab {
  tab = open_just_gran()
  give(tab, "a fifth up", 1, 7)
  give(tab, "an octave down", 9, 15)
  tab
}

// The routine that those two plans make, and how they're listed.
pub const both_routine = "90×4 0×2 60×2 30×4 120×2 60×2"
pub const fifth = "1. a fifth up from 1, meeting on 7"
pub const octave = "2. an octave down from 9, meeting on 15"

pub fn listed_plans(tab: BrowserTab) -> List<Text> {
  lines = tab.texts(css(".plan .choose"))
  lines.map(line => line.words().list().map(word => word.utf8_lossy()).join(" "))
}

// The value of one property in an element's own style.
pub fn style_of(tab: BrowserTab, target: Str, property: Str) -> Text {
  style = tab.attribute(target, "style") else ""
  (style.cut_text("{property}:").1 else "").cut(';').0.trim()
}
