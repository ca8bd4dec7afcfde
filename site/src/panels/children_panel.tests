import test_tabs { BrowserTab, css, open_tab }
import ../helpers { UnopenedSpeakers, choose, copied_link, give, open_just_gran, speeds }
import ../state/speakers { Speakers }

with test_tabs, Speakers = UnopenedSpeakers {}

// The children whose tabs say that their plan doesn't fit.
fn misfits(tab: BrowserTab) -> List<Kid> {
  Kid.all.filter(kid => tab.has_text(css("[role=tab] .{kid.name}"), "plan doesn't fit"))
}

test "a plan that the belt has no room for waits, through a reload or a link too" {
  var tab = open_just_gran()
  choose(tab, "Pip")
  give(tab, "reversed, same pitch", 1, 5)
  tab.type("Phrase on the belt", "la ".repeat(12))
  match each("stay", "reload", "link") {
    "reload" => tab.reload()
    "link" => tab = open_tab(copied_link(tab), browser: "friend")
    else => {}
  }

  expect misfits(tab) == [:pip]
  choose(tab, "Pip")
  expect speeds(tab) == "-60×4 60×12" and tab.has_text(css(".ending"), " 4 beats ahead")
  tab.type("Phrase on the belt", "la ".repeat(8))
  expect tab.texts(css(".ending")) == ["Pip is in step with Gran from beat 5."]
  expect misfits(tab) == []
}

test "the sign shows on any screen, and doesn't move the grid" {
  set_time_limit(120s)
  tab = open_just_gran()
  choose(tab, "Theo")
  give(tab, "reversed, same pitch", 1, 5)
  tab.type("Speed limit", "1×")
  tab.resize(each(360, 390, 600, 1130, 1366), 800)
  height = tab.bounding_box(css(".kids")).height
  tab.type("Phrase on the belt", "la ".repeat(12))
  expect tab.is_visible(css(".misfit")) and tab.bounding_box(css(".kids")).height == height
  expect not tab.bounding_box(css(".misfit")).overlaps(tab.bounding_box(css(".kid.theo b")))
  expect not tab.overflows_horizontally(css(".kid.theo b"))
}

test "a lower limit replans a child, and one Undo takes it all back" {
  tab = open_just_gran()
  choose(tab, "Theo")
  give(tab, "an octave down", 1, 7)
  expect speeds(tab) == "30×4 120×2 60×10"
  tab.type("Speed limit", "1½×")
  expect speeds(tab) == "30×3 90×3 60×10" and tab.has_text(css(".ending"), "from beat 7")
  tab.click("Undo")
  expect speeds(tab) == "30×4 120×2 60×10" and tab.value("Speed limit") == "120"
}

test "a plan that's over the limit waits, and says so whoever is chosen" {
  tab = open_tab("/")
  tab.type("Speed limit", "1⅓×")
  expect speeds(tab) == "80×8 0×4 60×4" and tab.has_text(css(".ending"), " 1.33 beats behind")
  expect misfits(tab) == [:mia]
  choose(tab, "Theo")
  expect misfits(tab) == [:mia]
  choose(tab, "Mia")
  tab.type("Speed limit", "2×")
  expect speeds(tab) == "90×8 0×4 60×4" and misfits(tab) == []
}

test "drawing over a plan that's waiting ends it" {
  tab = open_tab("/")
  tab.type("Speed limit", "1⅓×")
  tab.press_in("Beat 1", "down")
  expect misfits(tab) == []
  tab.type("Speed limit", "2×")
  expect speeds(tab) == "75×1 80×7 0×4 60×4"
}

test "a short round brings the meeting forward, and a long one puts it back, even after a reload" {
  tab = open_tab("/")
  tab.type("Round", "8 beats")
  expect speeds(tab) == "90×4 30×2 0×1 60×1" and misfits(tab) == []
  for name in ["Mia", "Theo", "Juno"] {
    choose(tab, name)
    expect tab.texts(css(".ending")) == ["{name} is in step with Gran from beat 8."]
    expect tab.value("Meet on beat") == "7" and tab.is_disabled("{name} is doing this")
  }

  tab.reload()
  tab.type("Round", "16 beats")
  for (name, routine) in [
    ("Mia", "90×8 0×4 60×4"),
    ("Theo", "30×8 0×4 60×4"),
    ("Juno", "0×4 120×7 -120×1 60×4"),
  ] {
    choose(tab, name)
    expect speeds(tab) == routine
    expect tab.value("Meet on beat") == "12" and tab.is_disabled("{name} is doing this")
  }
}

test "one Undo takes back a new round and everyone's new routine" {
  tab = open_tab("/")
  tab.type("Round", "8 beats")
  tab.click("Undo")
  expect speeds(tab) == "90×8 0×4 60×4" and tab.value("Meet on beat") == "12"
  expect tab.is_disabled("Undo")
}

test "a plan that starts too late for the round waits, and can be replaced by one with the same beats" {
  tab = open_tab("/")
  choose(tab, "Pip")
  tab.type("Harmony", "same pitch")
  tab.type("From beat", "8")
  tab.click("Give Pip this routine")
  tab.type("Round", "8 beats")
  expect misfits(tab) == [:pip]
  tab.type("Round", "12 beats")
  expect misfits(tab) == [] and (tab.value("From beat"), tab.value("Meet on beat")) == ("7", "11")
  tab.type("Round", "8 beats")
  tab.click("Give Pip this routine")
  expect misfits(tab) == []
}
