import test_tabs { BrowserTab, css, open_blank_tab, open_tab, wait }
import ../helpers {
  UnopenedSpeakers, choose, draw, middle_of, open_scene, open_with_two_plans, speeds, style_of,
}
import ../state/speakers { Speakers }

with test_tabs, Speakers = UnopenedSpeakers {}

const size = (16, 15)

test "each child's tab shows their own routine" {
  tab = open_tab("/")
  expect speeds(tab) == "90×8 0×4 60×4"
  choose(tab, "Juno")
  expect speeds(tab) == "0×4 120×7 -120×1 60×4"
  expect tab.attribute("Beat 12", "aria-valuetext") == "run backward at −2×, reversed, an octave up"
}

test "the tabs say what each child sounds like now" {
  tab = open_tab("/")
  expect tab.texts(css(".doing")) == ["a fifth up", "an octave down", "silent", "off the belt"]
  tab.click("Go to beat 13")
  expect tab.texts(css(".doing"))[..3].all(doing => doing == "in step with Gran")
}

test "drawing a routine puts a child on the belt, and stops at their speed limit" {
  tab = open_tab("/")
  choose(tab, "Pip")
  draw(tab, css(".grid"), size, (2, 0), (5, 0))
  draw(tab, css(".grid"), size, (15, 14), (14, 14))
  expect speeds(tab) == "60×2 90×4 60×8 -90×2"
  expect tab.is_checked("On the belt") and tab.count(css(".walker.pip")) == 1
  tab.click("Undo")
  expect speeds(tab) == "60×2 90×4 60×10"
}

test "a lower speed limit slows the routine, and shades the rows above it" {
  tab = open_tab("/")
  choose(tab, "Juno")
  expect tab.count(css(".too-fast")) == 0
  tab.type("Speed limit", "1⅓×")
  expect speeds(tab) == "0×4 80×7 -80×1 60×4" and tab.count(css(".too-fast")) == 5

  // The arrow keys bring a speed that has no row onto the next one, and can't pass the limit.
  tab.press_in("Beat 12", "up")
  tab.press_in("Beat 5", "up")
  expect speeds(tab) == "0×4 80×7 -60×1 60×4"
}

test "changing a beat that has been played goes back to it, so nobody jumps" {
  tab = open_tab("/")
  tab.click("Go to beat 7")
  tab.press_in("Beat 9", "down")
  expect tab.texts(css(".clock")) == ["Round 1 · Beat 7 of 16"]
  tab.press_in("Beat 3", "down")
  expect tab.texts(css(".clock")) == ["Round 1 · Beat 3 of 16"]
}

fn open_on_touch_screen() -> BrowserTab {
  tab = open_blank_tab()
  tab.add_touch_screen()
  tab.visit("/")
  tab
}

fn put_finger_on(tab: BrowserTab, cell: (Int, Int)) {
  (x, y) = middle_of(tab, css(".grid"), size, cell)
  tab.finger_down(css(".grid"), x, y)
}

fn move_finger_to(tab: BrowserTab, cell: (Int, Int)) {
  (x, y) = middle_of(tab, css(".grid"), size, cell)
  tab.finger_move(css(".grid"), x, y)
}

test "a finger draws by a tap, but not by a touch that's taken for a scroll" {
  tab = open_on_touch_screen()
  put_finger_on(tab, (0, 12))
  tab.cancel_touch()
  expect speeds(tab) == "90×8 0×4 60×4"
  put_finger_on(tab, (0, 12))
  tab.finger_up()
  expect speeds(tab) == "-60×1 90×7 0×4 60×4"
}

// A finger has drawn ½× on beats 2 to 5, and is still down.
fn open_in_mid_stroke() -> BrowserTab {
  tab = open_on_touch_screen()
  put_finger_on(tab, (1, 9))
  move_finger_to(tab, (4, 9))
  tab
}

test "a finger's stroke shows as it's drawn, and is saved when the finger lifts" {
  tab = open_in_mid_stroke()
  expect speeds(tab) == "90×1 30×4 90×3 0×4 60×4" and tab.stored(:local, "song") is none
  tab.finger_up()
  tab.reload()
  expect speeds(tab) == "90×1 30×4 90×3 0×4 60×4"
}

test "a finger's stroke that the browser takes away leaves nothing behind" {
  tab = open_in_mid_stroke()
  tab.cancel_touch()
  expect speeds(tab) == "90×8 0×4 60×4" and tab.count(css(".plan")) == 1
  expect tab.is_disabled("Undo") and tab.is_disabled("Redo") and tab.stored(:local, "song") is none
}

test "a second finger takes a stroke back, on the grid or off it, and the next finger draws" {
  tab = open_in_mid_stroke()
  tab.finger_down(css(each(".grid", ".chart")), 200.0, 50.0, finger: 2)
  expect speeds(tab) == "90×8 0×4 60×4"
  tab.finger_up()
  tab.finger_up(finger: 2)
  expect speeds(tab) == "90×8 0×4 60×4" and tab.is_disabled("Undo")
  put_finger_on(tab, (0, 12))
  tab.finger_up()
  expect speeds(tab) == "-60×1 90×7 0×4 60×4"
}

test "a key that's pressed during a finger's stroke doesn't save the stroke" {
  tab = open_in_mid_stroke()
  tab.press_in("Beat 16", "up")
  tab.cancel_touch()
  tab.reload()
  expect speeds(tab) == "90×8 0×4 60×3 72×1"
}

test "Undo during a finger's stroke takes back the stroke, and undoes the change before it" {
  tab = open_on_touch_screen()
  open_scene(tab, "Just Gran")
  put_finger_on(tab, (2, 2))
  tab.finger_up()
  put_finger_on(tab, (4, 9))
  move_finger_to(tab, (7, 9))
  expect speeds(tab) == "60×2 90×1 60×1 30×4 60×8"
  tab.press("ctrl+z")
  tab.finger_up()
  expect speeds(tab) == "60×16"
  tab.click("Redo")
  expect speeds(tab) == "60×2 90×1 60×13" and tab.is_disabled("Redo")
}

test "every routine fills a round of any length" {
  tab = open_tab("/")
  tab.type("Round", "24 beats")
  expect speeds(tab) == "90×8 0×4 60×12"
  tab.type("Round", "8 beats")
  choose(tab, "Juno")
  expect speeds(tab) == "0×4 120×1 -90×2 60×1"
}

test "a faster tempo gets through more beats" {
  tab = open_tab("/")
  tab.set_frame_rate(10)
  tab.type("Tempo", "120")
  tab.click("Play")
  wait(5.3s)
  expect tab.texts(css(".clock")) == ["Round 1 · Beat 11 of 16"]
}

test "each bar runs from the row for riding to the row for its speed" {
  tab = open_tab("/")
  choose(tab, "Juno")

  // There are 15 rows. Riding is the middle of the 11th, and the sprints are the first and last.
  drawn = [1, 5, 12].map(beat => {
    column = `[aria-label="Beat ` + "{beat}" + `"]`
    (tip, bar) = (css("{column} .tip"), css("{column} .bar"))
    [style_of(tab, tip, "top"), style_of(tab, bar, "top"), style_of(tab, bar, "height")].join(" ")
  })

  expect drawn == ["70% 70% 0%", "3.33% 3.33% 66.67%", "96.67% 70% 26.67%"]
}

test "the cursor starts again in each round, and the ruler stays in that round" {
  tab = open_tab("/")
  tab.set_frame_rate(5)
  tab.click("Go to beat 16")
  tab.click("Play")
  wait(2s)
  tab.click("Pause")
  tab.click("Go to beat 5")
  expect tab.texts(css(".clock")) == ["Round 2 · Beat 5 of 16"]
  expect style_of(tab, css(".grid .cursor"), "left") == "25%"
  expect style_of(tab, css(".chart .cursor"), "left") == "25%"
}

test "in a later round, every beat has been played, so any change goes back to the first" {
  tab = open_tab("/")
  tab.set_frame_rate(5)
  tab.click("Go to beat 16")
  tab.click("Play")
  wait(2s)
  tab.click("Pause")
  expect tab.texts(css(".clock")) == ["Round 2 · Beat 2 of 16"]
  tab.press_in("Beat 9", "down")
  expect tab.texts(css(".clock")) == ["Round 1 · Beat 9 of 16"]
}

test "undoing or redoing a change to a played beat goes back to it too" {
  tab = open_tab("/")
  tab.press_in("Beat 3", "down")
  for button in ["Undo", "Redo"] {
    tab.click("Go to beat 7")
    tab.click(button)
    expect tab.texts(css(".clock")) == ["Round 1 · Beat 3 of 16"]
  }
}

test "each plan's beats are framed, from its start through its meeting, as far as the round goes" {
  tab = open_with_two_plans()
  expect tab.texts(css(".frame")) == ["1", "2"]
  expect [7, 8, 9, 15, 16].map(beat => tab.attribute("Beat {beat}", "aria-description") else "")
    == ["in plan 1", "", "in plan 2", "in plan 2", ""]
  second = css(".frame", text: "2")
  expect (style_of(tab, second, "left"), style_of(tab, second, "width")) == ("50%", "43.75%")
  tab.type("Round", "12 beats")
  expect (style_of(tab, second, "left"), style_of(tab, second, "width")) == ("66.67%", "33.33%")
  tab.type("Round", "8 beats")
  expect tab.texts(css(".frame")) == ["1"]
  tab.type("Round", "16 beats")
  tab.type("Speed limit", "1⅓×")
  expect tab.texts(css(".frame.waiting")) == ["1"]
}
