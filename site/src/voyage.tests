// Cracking words, taking them back and starting over.
import json
import test_tabs { BrowserTab, css }
import ./helpers { breath, log, open_game, spell, status_line, words_on }

with test_tabs

test "Undo takes back one word at a time, with the breath that it took" {
  tab = open_game()
  expect tab.is_disabled("Undo")
  spell(tab, "sea")
  spell(tab, "seas")
  expect log(tab) == ["SEA 12", "SEAS 7"] and breath(tab) == "Breath 60 of 60"
  tab.click("Undo")
  expect log(tab) == ["SEA 12"] and breath(tab) == "Breath 48 of 60"
  expect status_line(tab) == "SEAS is taken back."
  tab.click("Undo")
  expect log(tab) == [] and breath(tab) == "Breath 60 of 60" and tab.is_disabled("Undo")
}

test "Enter cracks the word that a click on Undo has made room for" {
  tab = open_game()
  for word in ["sea", "dim", "crop"] { spell(tab, word) }
  expect status_line(tab).ends_with("and she has only 22.")
  tab.click("Undo")
  tab.press("enter")
  expect words_on(tab, "Gulf of Anadyr, 0 stars") == ["SEA", "CROP"]
}

test "pressing Enter twice cracks a word once" {
  tab = open_game()
  spell(tab, "sea")
  tab.press("enter")
  expect log(tab) == ["SEA 12"]
}

test "starting over asks first" {
  tab = open_game()
  spell(tab, "sea")
  tab.click("Start over")
  tab.click("Cancel")
  expect log(tab) == ["SEA 12"]
  tab.click("Start over")
  tab.click("Refreeze")
  expect log(tab) == [] and status_line(tab).ends_with("Try SEAS.")
}

// Crosses the first leg, and leaves one word cracked on the second and one on the third.
fn play_three_legs(tab: BrowserTab) {
  spell(tab, "seas")
  spell(tab, "reason")
  tab.click("St. Lawrence Island, 0 stars")
  spell(tab, "boat")
  tab.click("Bering Strait, 0 stars")
  spell(tab, "slush")
}

test "taking back a leg's words leaves the other legs as they were" {
  set_time_limit(120s)
  tab = open_game()
  play_three_legs(tab)
  for button in each(["Undo"][..], ["Start over", "Refreeze"][..]) { tab.click(button) }
  tab.reload()
  expect words_on(tab, "Gulf of Anadyr, 3 stars") == ["SEAS", "REASON"]
  expect words_on(tab, "St. Lawrence Island, 0 stars") == ["BOAT"]
  expect words_on(tab, "Bering Strait, 0 stars") == []
}

test "Undo takes back the last word that was played, and not a saved one that was dropped" {
  tab = open_game()
  tab.store(
    :local,
    "logbook",
    `{"leg":"anadyr","entries":{"anadyr":{"words":["SEA","SEAS","QQQ"]}}}`,
  )
  tab.click("Undo")
  expect log(tab) == ["SEA 12"] and status_line(tab) == "SEAS is taken back."
}

test "a crossing can be played and taken back while the browser can't save it" {
  tab = open_game()
  spell(tab, "sea")
  tab.set_storage_full(true)
  spell(tab, "seas")
  spell(tab, "dim")
  tab.click("Undo")
  expect log(tab) == ["SEA 12", "SEAS 7"] and status_line(tab) == "DIM is taken back."
}

test "a numbered ice is played, taken back and started over as a leg is" {
  set_time_limit(120s)
  tab = open_game(saved: `{"ice":9,"entries":{"ice_9":{"best":200},"ice_2":{"words":["EARN"]}}}`)
  expect tab.texts(css("hgroup b, .tally")) == ["Ice 9", "0 breath spent, par 105"]
  expect breath(tab) == "Breath 55 of 55" and status_line(tab).starts_with("Fresh ice.")
  for word in ["piano", "chord"] { spell(tab, word) }
  tab.reload()
  expect log(tab) == ["PIANO 26", "CHORD 51"]
  tab.click("Undo")
  expect log(tab) == ["PIANO 26"]
  tab.click("Start over")
  expect tab.is_visible("Start Ice 9 over?")
  tab.click("Refreeze")
  kept = json.decode<Logbook>(tab.stored(:local, "logbook") else "")
  expect log(tab) == [] and kept.entry(:ice(9)) == logbook.Entry { best: 200 }
  expect kept.entry(:ice(2)).words == ["EARN"]
}
