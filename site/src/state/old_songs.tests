// Songs as earlier releases saved and shared them.
import codec
import json
import test_tabs { BrowserTab, css, open_blank_tab }
import ../helpers { UnopenedSpeakers, choose, listed_plans, open_earlier, speeds }
import ../rules/song { Song }
import ./speakers { Speakers }

with test_tabs, Speakers = UnopenedSpeakers {}

// From when a child had at most one plan. It's the announcement in a round of 8, with Mia too slow
// for her plan.
const one_plan_each = concat([
  `{"words":"The moving walkway is ending","timbre":"both","tempo":88,"is_gran_heard":true,`,
  `"tune":["low_d","g","g","b","b","a","a","g","low_d","g","g","b","b","a","a","g"],`,
  `"beats":8,"children":[`,
  `{"routine":{"speeds":[80,80,80,80,80,80,80,80]},"limit":80,"is_on_belt":true,`,
  `"wish":{"harmony":90,"start":0,"meeting":7,"may_reverse":false},`,
  `"plan":{"harmony":90,"start":0,"meeting":12,"may_reverse":false}},`,
  `{"routine":{"speeds":[30,30,30,30,100,100,100,60]},"limit":120,"is_on_belt":true,`,
  `"wish":{"harmony":30,"start":0,"meeting":7,"may_reverse":false},`,
  `"plan":{"harmony":30,"start":0,"meeting":12,"may_reverse":false}},`,
  `{"routine":{"speeds":[0,0,0,0,120,-90,-90,60]},"limit":120,"is_on_belt":true,`,
  `"wish":{"harmony":120,"start":4,"meeting":7,"may_reverse":true},`,
  `"plan":{"harmony":120,"start":4,"meeting":12,"may_reverse":true}},`,
  `{"routine":{"speeds":[60,60,60,60,60,60,60,60]},"limit":90,"is_on_belt":false,`,
  `"wish":{"harmony":90,"start":0,"meeting":7,"may_reverse":true}}]}`,
]).utf8_lossy()

// From before a plan could be kept in tune. It's Just Gran, with a fourth up for Mia.
const sour_fourth = concat([
  `{"words":"Please stand on the right",`,
  `"tune":["d","b","a","b","g","g","g","g","d","b","a","b","g","g","g","g"],`,
  `"timbre":"both","tempo":88,"is_gran_heard":true,"beats":16,"children":[`,
  `{"stet_version":2,"routine":{"speeds":[80,80,80,80,80,80,80,80,7,7,6,60,60,60,60,60]},`,
  `"limit":120,"wish":{"harmony":80,"start":0,"meeting":11,"may_reverse":false},`,
  `"plans":[{"harmony":80,"start":0,"meeting":11,"may_reverse":false}],"is_on_belt":true},`,
  `{"stet_version":2,"routine":{"speeds":[60,60,60,60,60,60,60,60,60,60,60,60,60,60,60,60]},`,
  `"limit":120,"wish":{"harmony":120,"start":0,"meeting":12,"may_reverse":true},`,
  `"plans":[],"is_on_belt":false},`,
  `{"stet_version":2,"routine":{"speeds":[60,60,60,60,60,60,60,60,60,60,60,60,60,60,60,60]},`,
  `"limit":120,"wish":{"harmony":120,"start":0,"meeting":12,"may_reverse":true},`,
  `"plans":[],"is_on_belt":false},`,
  `{"stet_version":2,"routine":{"speeds":[60,60,60,60,60,60,60,60,60,60,60,60,60,60,60,60]},`,
  `"limit":90,"wish":{"harmony":90,"start":0,"meeting":12,"may_reverse":true},`,
  `"plans":[],"is_on_belt":false}]}`,
]).utf8_lossy()

type Source = browser | link | earlier_songs

fn opened(saved: Str, source: Source) -> BrowserTab {
  tab = open_blank_tab()
  match source {
    :browser => tab.store(:local, "song", saved)
    :earlier_songs => tab.store(:local, "shelf", `{"songs":[` + saved + "]}")
    :link => {}
  }

  tab.visit(if source == :link { "/#song=" + codec.base64_url(saved) } else { "/" })
  if source == :earlier_songs { open_earlier(tab, "1. {json.decode<Song>(saved).words}") }

  tab
}

test "an old song opens with its routines, and its plans are taken up when they fit" {
  tab = opened(one_plan_each, each(Source.all))
  expect speeds(tab) == "80×8" and tab.texts(css(".misfit")) == ["plan doesn't fit"]
  expect listed_plans(tab) == ["1. a fifth up from 1, meeting on 8 doesn't fit"]
  tab.type("Speed limit", "2×")
  tab.reload()
  tab.type("Round", "16 beats")
  expect speeds(tab) == "90×8 0×4 60×4" and tab.count(css(".misfit")) == 0
  choose(tab, "Juno")
  expect speeds(tab) == "0×4 120×7 -120×1 60×4"
}

test "a song from before plans were saved lists those that its routines follow, and keeps them" {
  tab = opened(one_plan_each.replace(`"plan":`, `"unknown":`), each(Source.all))
  expect speeds(tab) == "80×8" and listed_plans(tab) == []
  choose(tab, "Juno")
  expect speeds(tab) == "0×4 120×1 -90×2 60×1"
  expect listed_plans(tab) == ["1. an octave up from 5, meeting on 8"]
  tab.type("Harmony", "a fifth up")
  tab.reload()
  choose(tab, "Juno")
  expect listed_plans(tab) == ["1. an octave up from 5, meeting on 8"]
}

test "a song from before plans were kept in tune has the same routine and plan" {
  tab = opened(sour_fourth, each(Source.all))
  expect speeds(tab) == "80×8 7×2 6×1 60×5" and tab.is_disabled("Mia is doing this")
  expect listed_plans(tab) == ["1. a fourth up from 1, meeting on 12"]
  expect not tab.is_checked("Keep in tune")
  tab.type("Speed limit", "1½×")
  expect speeds(tab) == "80×8 7×2 6×1 60×5"
}

test "an old song's plan isn't in tune, even if its link has been edited to say so" {
  tab = opened(one_plan_each.replace(`"meeting":12`, `"meeting":12,"keeps_in_tune":true`), :link)
  expect listed_plans(tab) == ["1. a fifth up from 1, meeting on 8 doesn't fit"]
}
