// Two tabs that share what's saved. One that was frozen hasn't heard what the other did.
import json
import test_tabs { css, wait }
import ./helpers { breath, log, open_game, spell, status_line, words_on }
import ./rules/legs { Leg }
import ./rules/logbook { Logbook }

with test_tabs

test "a crossing outlasts a reload, and two tabs take turns at it" {
  tab = open_game()
  spell(tab, "sea")
  tab.reload()
  expect log(tab) == ["SEA 12"] and breath(tab) == "Breath 48 of 60"

  other = open_game()
  tab.type("Word", "seas")
  spell(other, "seas")
  wait(200ms)
  tab.press("enter")
  expect status_line(tab) == "SEAS has no new ice to crack."
  expect log(tab) == ["SEA 12", "SEAS 7"] and log(other) == log(tab)
}

test "a yes to starting one leg over doesn't wipe another that a second tab has gone to" {
  set_time_limit(120s)
  tab = open_game()
  tab.click("Bering Strait, 0 stars")
  spell(tab, "slush")
  tab.click("Gulf of Anadyr, 0 stars")
  spell(tab, "sea")
  tab.click("Start over")

  other = open_game()
  other.click("Bering Strait, 0 stars")
  wait(200ms)
  tab.click("Refreeze")
  expect words_on(tab, "Bering Strait, 0 stars") == ["SLUSH"]
  expect words_on(tab, "Gulf of Anadyr, 0 stars") == []
}

test "a yes to starting over doesn't wipe a word that a second tab has cracked since it was asked" {
  set_time_limit(120s)
  tab = open_game()
  spell(tab, "sea")
  tab.click("Start over")
  spell(open_game(), "seas")
  wait(200ms)
  tab.click("Refreeze")
  expect log(tab) == ["SEA 12", "SEAS 7"]
}

test "a tab that hasn't heard of another's progress doesn't save over it" {
  tab = open_game()
  progress = `{"leg":"anadyr","entries":{"bering":{"words":["SLUSH"],"best":120}}}`
  tab.store(:local, "logbook", progress, is_heard: false)
  if each(true, false) { spell(tab, "sea") } else { tab.click("Icy Cape, 0 stars") }
  tab.reload()
  expect words_on(tab, "Bering Strait, 3 stars") == ["SLUSH"]
}

test "a tab that missed another's words on the same leg shows them, and keeps its own for later" {
  tab = open_game()
  progress = `{"leg":"anadyr","entries":{"anadyr":{"words":["SEAS","DIM"]}}}`
  tab.store(:local, "logbook", progress, is_heard: false)
  spell(tab, "mat")
  expect log(tab) == ["SEAS 19", "DIM 22"] and tab.value("Word") == "mat"
  tab.press("enter")
  expect words_on(tab, "Gulf of Anadyr, 0 stars") == ["SEAS", "DIM", "MAT"]
}

test "a tab that missed another's going to a finished leg cracks its word on its own leg" {
  tab = open_game()
  progress = `{"leg":"bering","entries":{"bering":{"words":["SLUSH","AURA","CASTLE","BOOM"]}}}`
  tab.store(:local, "logbook", progress, is_heard: false)
  spell(tab, "seas")
  expect status_line(tab) == "They swim 8 dots on, and she fills her lungs."
  expect log(tab) == ["SEAS 19"]
}

test "a tab that missed another's words on the same ice shows them, and stays on that ice" {
  tab = open_game(saved: `{"ice":9}`)
  progress = `{"ice":2,"entries":{"ice_9":{"words":["PIANO"]}}}`
  tab.store(:local, "logbook", progress, is_heard: false)
  spell(tab, "ace")
  expect tab.texts(css("hgroup b")) == ["Ice 9"]
  expect log(tab) == ["PIANO 26"] and tab.value("Word") == "ace"
}

test "a tab that finds that another has got across shows the card as if it had just arrived" {
  tab = open_game()
  progress = `{"entries":{"anadyr":{"words":["SEAS","REASON"],"best":49}}}`
  tab.store(:local, "logbook", progress, is_heard: false)
  spell(tab, "mat")
  expect tab.is_focused("On to St. Lawrence Island")
}

// Every way that the page has of changing a crossing.
type Change = crack | undo | start_over | cross_again

test "nothing that a tab does replaces words that it never showed, or takes it to another leg" {
  set_time_limit(120s)
  change = each(Change.all)
  (other_leg, unseen) = each((Leg.anadyr, "SEAS DIM MAT"), (Leg.bering, "CLAM"))
  tab = open_game(is_still: true)
  spell(tab, "seas")
  if change == :cross_again { spell(tab, "reason") }
  if change == :start_over { tab.click("Start over") }

  var theirs = Logbook { leg: other_leg }
  expect theirs.record(:leg(:anadyr), [], unseen.words().list().map(word => "{word}"))
  tab.store(:local, "logbook", json.encode(theirs), is_heard: false)
  match change {
    :crack => spell(tab, "tent")
    :undo => tab.click("Undo")
    :start_over => tab.click("Refreeze")
    :cross_again => tab.click("Cross again")
  }

  expect tab.texts(css("hgroup b")) == ["Gulf of Anadyr"]
  expect words_on(tab, "Gulf of Anadyr, 0 stars").join(" ") == unseen
  expect json.decode<Logbook>(tab.stored(:local, "logbook") else "").entries == theirs.entries
  tab.press_in("Word", "escape")
  expect status_line(tab) == "Another tab has changed this crossing. Here it is as it stands."
}

test "Cross again keeps the focus when another tab goes to a card of another kind" {
  entries =
    `"entries":{"anadyr":{"words":["CLAM","TALENT"]},"ice_9":{"words":["PIANO","CHORD","ACE"]}}`
  tab = open_game(saved: "\{{entries}}")
  tab.focus("Cross again")
  tab.store(:local, "logbook", "\{\"ice\":9,{entries}}")
  expect tab.is_visible("Ice 9 is behind them") and tab.is_focused("Cross again")
}
