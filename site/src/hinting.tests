// The Hint button, its clues and its messages. Which word is the hint is tested in rules/.
import json
import test_tabs { BrowserTab, css, wait }
import ./helpers {
  ask_for_hint, breath, log, open_game, spell, spell_out_hint, status_line, whole_hint,
}
import ./advice
import ./rules/legs { Leg }
import ./rules/logbook { Logbook }

with test_tabs

const no_hint = "No one everyday word moves them on from here. Try two together, or Undo."

// What's in the field after each of these presses of Hint.
fn clues(tab: BrowserTab, presses: Int) -> List<Text> {
  var given = List<Text>()
  for _ in 0..presses {
    ask_for_hint(tab)
    given.push(tab.value("Word"))
  }

  given
}

// After these words, she has too little breath to move them on.
fn open_stuck_game() -> BrowserTab {
  open_game(saved: `{"entries":{"anadyr":{"words":["DIM","ROAD"]}}}`)
}

test "a hint comes a letter at a time, and does what it promised" {
  tab = open_game()
  ask_for_hint(tab)
  expect status_line(tab) == "E _ _ _ would move them 8 dots on. Ask again for another letter."
  for _ in 0..4 { ask_for_hint(tab) }
  expect status_line(tab) == "EASE takes 19 breath, and moves them 8 dots on."
  tab.press("enter")
  expect status_line(tab) == "They swim 8 dots on, and she fills her lungs."
}

test "a hint that begins with a word says what that word would do too" {
  tab = open_game()
  tab.click("St. Lawrence Island, 0 stars")
  for _ in 0..3 { ask_for_hint(tab) }
  clue = "SEA _ _ _ would move them 16 dots on. Ask again for another letter."
  preview = "SEA takes 12 breath. It cuts nothing loose yet, but its crack will stay."
  expect tab.value("Word") == "SEA" and status_line(tab) == "{clue} {preview}"
}

test "at each letter of each leg's hint, the page says what Enter would do just if it would crack" {
  set_time_limit(120s)
  start = each(Leg.all)
  ice = start.start()
  tab = open_game(saved: json.encode(Logbook { leg: start }))
  loop {
    ask_for_hint(tab)
    (letters, message) = (tab.value("Word"), status_line(tab))
    preview = advice.on_typing(ice, letters, ice.plan(letters)).text
    expect (letters, message.contains(preview)) == (letters, ice.after(letters) is not none)
    if message == preview { break }
    expect message.starts_with("{letters} _")
  }
}

test "a grim word that's as good as the hint is passed over, but can be typed" {
  set_time_limit(120s)
  tab = open_game(saved: `{"leg":"point_hope"}`)
  spell(tab, "heard")
  expect log(tab) == ["HEARD 38"]
  ask_for_hint(tab)
  expect tab.value("Word") == "W"
  expect status_line(tab) == "W _ _ _ _ would move them 8 dots on. Ask again for another letter."
  for _ in 0..4 { ask_for_hint(tab) }
  expect tab.value("Word") == "WEIRD"
  expect status_line(tab) == "WEIRD takes 16 breath, and moves them 8 dots on."
  tab.type("Word", "DIE")
  expect status_line(tab) == "DIE takes 16 breath, and moves them 8 dots on."
}

test "a grim word that's better than the hint is passed over, but can be cracked" {
  set_time_limit(120s)
  tab = open_game(saved: `{"leg":"bathurst"}`)
  for word in ["first", "east"] { spell(tab, word) }
  spell_out_hint(tab)
  expect status_line(tab) == "WADE takes 15 breath, and moves them 6 dots on."
  tab.type("Word", "DEAD")
  expect status_line(tab) == "DEAD takes 12 breath, and moves them 6 dots on."
  tab.press("enter")
  expect log(tab)[2..] == ["DEAD 12"]
}

test "a numbered ice's hints go round a grim word" {
  set_time_limit(120s)
  (number, hinted) =
    each((401, "HARM 25, CEDAR 23, SHIP 43"), (629, "TRUST 23, POINT 36, RIBBON 21"))
  tab = open_game(address: "/?ice={number}", is_still: true)
  for _ in 0..3 {
    spell_out_hint(tab)
    tab.press_in("Word", "enter")
  }

  expect tab.texts(css(".arrival li")).join(", ") == hinted
  expect tab.count(css(".arrival .earned")) == 3
}

test "a hint may be much like a grim word, and its clue may spell one" {
  set_time_limit(120s)
  tab = open_game(address: "/?ice=286")
  spell_out_hint(tab)
  tab.press_in("Word", "enter")
  expect log(tab) == ["DREAD 33"]
  for _ in 0..3 { ask_for_hint(tab) }
  expect tab.value("Word") == "DIE"
  ask_for_hint(tab)
  expect status_line(tab) == "DIET takes 34 breath, and moves them 10 dots on."
}

test "a clue passes over a rude start, even if that gives the whole word" {
  set_time_limit(120s)
  tab = open_game(address: "/?ice=63")
  expect clues(tab, 4) == ["S", "SP", "SPI", "SPICE"]
  expect status_line(tab) == "SPICE takes 25 breath, and moves them 10 dots on."
  tab.type("Word", "SPIX")
  expect clues(tab, 1) == ["SPICE"]
}

test "after a rude start is passed over, the clues go on a letter at a time" {
  set_time_limit(120s)
  tab = open_game(address: "/?ice=162")
  spell(tab, "also")
  expect clues(tab, 4) == ["A", "AS", "ASSE", "ASSET"]
}

test "a rude start that the clues pass over can be typed and cracked" {
  set_time_limit(120s)
  tab = open_game(address: "/?ice=270")
  for word in ["rest", "tease", "sleet"] { spell(tab, word) }
  expect clues(tab, 3) == ["T", "TI", "TITL"]
  expect status_line(tab) == "TITL _ would move them 12 dots on. Ask again for another letter."
  tab.type("Word", "TIT")
  expect status_line(tab).contains("TIT takes 11 breath")
  tab.press("enter")
  expect log(tab)[3..] == ["TIT 11"]
}

test "cracking every hint earns three stars, even after an Undo, a typed word and a reload" {
  set_time_limit(240s)
  (number, par) = each((80, 145), (651, 105), (708, 125), (7134, 105))
  tab = open_game(address: "/?ice={number}", is_still: true)
  first = whole_hint(tab)
  tab.press_in("Word", "enter")
  second = whole_hint(tab)
  expect first != "" and second != ""
  tab.click("Undo")
  expect whole_hint(tab) == first
  spell(tab, first.lower_ascii())
  tab.reload()
  expect whole_hint(tab) == second
  while tab.is_enabled("Hint") and whole_hint(tab) != "" { tab.press_in("Word", "enter") }
  expect tab.texts(css(".goal")) == ["That's within the par of {par}."]
  expect tab.count(css(".arrival .earned")) == 3
}

test "a hint that gains no dots says what it's for" {
  set_time_limit(120s)
  tab = open_game(address: "/?ice=708")
  ask_for_hint(tab)
  expect status_line(tab)
    == "N _ _ _ would open the way for the next word. Ask again for another letter."
  spell_out_hint(tab)
  expect status_line(tab)
    == "NOON takes 8 breath. It cuts nothing loose yet, but its crack will stay."
}

test "a player who leaves Ice 80's detour gets the best word" {
  set_time_limit(120s)
  tab = open_game(address: "/?ice=80")
  spell(tab, "aloes")
  expect log(tab) == ["ALOES 26"]
  spell_out_hint(tab)
  expect status_line(tab) == "ATE takes 24 breath, and moves them 14 dots on."
}

test "Undo puts a player who has left a detour back on it" {
  set_time_limit(120s)
  tab = open_game(address: "/?ice=80")
  spell(tab, "ALOES")
  tab.click("Undo")
  spell_out_hint(tab)
  expect status_line(tab) == "STAGE takes 43 breath, and moves them 14 dots on."
  tab.press_in("Word", "enter")
  spell_out_hint(tab)
  expect status_line(tab) == "GASP takes 11 breath, and moves them 2 dots on."
}

test "where only a grim word would move them on, there's no hint" {
  set_time_limit(120s)
  tab = open_game(address: "/?ice=708")
  spell(tab, "age")
  ask_for_hint(tab)
  expect tab.value("Word") == "" and status_line(tab) == no_hint
  spell(tab, "bomb")
  expect status_line(tab).starts_with("They swim")
}

test "a hint that's still being found is dropped when the ice changes" {
  tab = open_game()
  tab.click("Hint")
  tab.click("Bering Strait, 0 stars")
  wait(100ms)
  expect tab.value("Word") == ""
}

test "a mother who's out of breath gets no hint, and is pointed to Undo" {
  tab = open_game()
  spell(tab, "dim")
  spell(tab, "road")
  expect status_line(tab) == "She has only 5 breath left. Undo gives it back."
  ask_for_hint(tab)
  expect status_line(tab) == no_hint
}

test "Hint leaves the typing alone when it has no hint" {
  tab = open_stuck_game()
  tab.type("Word", "SEA")
  ask_for_hint(tab)
  expect tab.value("Word") == "SEA" and status_line(tab) == no_hint
}

test "with no hint, only the message changes, whatever is typed, and until the field does" {
  set_time_limit(120s)
  tab = open_stuck_game()
  for text in ["", " ", "s", " sea ", "tent", "qqq", "paté", "stations"] {
    tab.press_in("Word", "escape")
    tab.type("Word", text)
    (advised, previewed) = (status_line(tab), breath(tab))
    for _ in 0..2 {
      ask_for_hint(tab)
      expect (tab.value("Word"), breath(tab), status_line(tab)) == (text, previewed, no_hint)
    }

    tab.press_in("Word", "enter")
    expect (text, status_line(tab)) == (text, no_hint)
    tab.press_in("Crack", "s")
    expect (text, status_line(tab)) != (text, no_hint)
    tab.click("Erase a letter")
    expect (text, status_line(tab)) == (text, advised)
  }
}

test "the message that there's no hint goes when the ice changes" {
  tab = open_stuck_game()
  tab.type("Word", "sea")
  ask_for_hint(tab)
  tab.click("Undo")
  expect status_line(tab).starts_with("SEA takes")
}

test "a hint is found afresh for each leg" {
  tab = open_game()
  ask_for_hint(tab)
  tab.click("Cape Bathurst, 0 stars")
  ask_for_hint(tab)
  expect status_line(tab).starts_with("F _ _ _ _ would move them 13 dots on.")
}

test "a hint is dropped when another tab changes the ice" {
  tab = open_game()
  ask_for_hint(tab)
  tab.press_in("Word", "escape")
  tab.store(:local, "logbook", `{"leg":"bathurst","entries":{}}`)
  ask_for_hint(tab)
  expect status_line(tab).starts_with("F _ _ _ _ would move them 13 dots on.")
}
