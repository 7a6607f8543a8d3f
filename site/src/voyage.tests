import json
import test_tabs { BrowserTab, css, wait }
import ./helpers { ask_for_hint, breath, log, open_game, spell, status_line, words_on }
import ./rules/legs { Leg }

with test_tabs

test "Undo takes back one word at a time, with the breath that it took" {
  tab = open_game()
  expect tab.is_disabled("Undo")
  spell(tab, "sea")
  spell(tab, "seas")
  expect log(tab) == ["SEA 12", "SEAS 7"] and breath(tab) == "Breath 60 of 60"
  tab.click("Undo")
  expect log(tab) == ["SEA 12"] and breath(tab) == "Breath 48 of 60"
  expect status_line(tab) == "SEAS is taken back."
  tab.click("Undo")
  expect log(tab) == [] and breath(tab) == "Breath 60 of 60" and tab.is_disabled("Undo")
}

test "Enter cracks the word that a click on Undo has made room for" {
  tab = open_game()
  for word in ["sea", "dim", "crop"] { spell(tab, word) }
  expect status_line(tab).ends_with("and she has only 22.")
  tab.click("Undo")
  tab.press("enter")
  expect words_on(tab, "Gulf of Anadyr, 0 stars") == ["SEA", "CROP"]
}

test "pressing Enter twice cracks a word once" {
  tab = open_game()
  spell(tab, "sea")
  tab.press("enter")
  expect log(tab) == ["SEA 12"]
}

test "starting over asks first" {
  tab = open_game()
  spell(tab, "sea")
  tab.click("Start over")
  tab.click("Cancel")
  expect log(tab) == ["SEA 12"]
  tab.click("Start over")
  tab.click("Refreeze")
  expect log(tab) == [] and status_line(tab).ends_with("Try SEAS.")
}

test "a yes to starting one leg over doesn't wipe another that a second tab has gone to" {
  set_time_limit(120s)
  tab = open_game()
  tab.click("Bering Strait, 0 stars")
  spell(tab, "slush")
  tab.click("Gulf of Anadyr, 0 stars")
  spell(tab, "sea")
  tab.click("Start over")

  other = open_game()
  other.click("Bering Strait, 0 stars")
  wait(200ms)
  tab.click("Refreeze")
  expect words_on(tab, "Bering Strait, 0 stars") == ["SLUSH"]
  expect words_on(tab, "Gulf of Anadyr, 0 stars") == []
}

test "a yes to starting over doesn't wipe a word that a second tab has cracked since it was asked" {
  set_time_limit(120s)
  tab = open_game()
  spell(tab, "sea")
  tab.click("Start over")
  spell(open_game(), "seas")
  wait(200ms)
  tab.click("Refreeze")
  expect log(tab) == ["SEA 12", "SEAS 7"]
}

test "a crossing can be played and taken back while the browser can't save it" {
  tab = open_game()
  spell(tab, "sea")
  tab.set_storage_full(true)
  spell(tab, "seas")
  spell(tab, "dim")
  tab.click("Undo")
  expect log(tab) == ["SEA 12", "SEAS 7"] and status_line(tab) == "DIM is taken back."
}

// Crosses the first leg, and leaves one word cracked on the second and one on the third.
fn play_three_legs(tab: BrowserTab) {
  spell(tab, "seas")
  spell(tab, "reason")
  tab.click("St. Lawrence Island, 0 stars")
  spell(tab, "boat")
  tab.click("Bering Strait, 0 stars")
  spell(tab, "slush")
}

test "taking back a leg's words leaves the other legs as they were" {
  set_time_limit(120s)
  tab = open_game()
  play_three_legs(tab)
  for button in each(["Undo"][..], ["Start over", "Refreeze"][..]) { tab.click(button) }
  tab.reload()
  expect words_on(tab, "Gulf of Anadyr, 3 stars") == ["SEAS", "REASON"]
  expect words_on(tab, "St. Lawrence Island, 0 stars") == ["BOAT"]
  expect words_on(tab, "Bering Strait, 0 stars") == []
}

test "a tab that hasn't heard of another's progress doesn't save over it" {
  tab = open_game()
  progress = `{"leg":"anadyr","entries":{"bering":{"words":["SLUSH"],"best":120}}}`
  tab.store(:local, "logbook", progress, is_heard: false)
  if each(true, false) { spell(tab, "sea") } else { tab.click("Icy Cape, 0 stars") }
  tab.reload()
  expect words_on(tab, "Bering Strait, 3 stars") == ["SLUSH"]
}

test "a tab that missed another's words on the same leg shows them, and keeps its own for later" {
  tab = open_game()
  progress = `{"leg":"anadyr","entries":{"anadyr":{"words":["SEAS","DIM"]}}}`
  tab.store(:local, "logbook", progress, is_heard: false)
  spell(tab, "mat")
  expect log(tab) == ["SEAS 19", "DIM 22"] and tab.value("Word") == "mat"
  tab.press("enter")
  expect words_on(tab, "Gulf of Anadyr, 0 stars") == ["SEAS", "DIM", "MAT"]
}

test "a tab that missed another's going to a finished leg cracks its word on its own leg" {
  tab = open_game()
  progress = `{"leg":"bering","entries":{"bering":{"words":["SLUSH","AURA","CASTLE","BOOM"]}}}`
  tab.store(:local, "logbook", progress, is_heard: false)
  spell(tab, "seas")
  expect status_line(tab) == "They swim 8 dots on, and she fills her lungs."
  expect log(tab) == ["SEAS 19"]
}

// Every way that the page has of changing a crossing.
type Change = crack | undo | start_over | cross_again

test "nothing that a tab does replaces words that it never showed, or takes it to another leg" {
  set_time_limit(120s)
  change = each(Change.all)
  (other_leg, unseen) = each((Leg.anadyr, "SEAS DIM MAT"), (Leg.bering, "CLAM"))
  tab = open_game(is_still: true)
  spell(tab, "seas")
  if change == :cross_again { spell(tab, "reason") }
  if change == :start_over { tab.click("Start over") }

  var theirs = Logbook { leg: other_leg }
  expect theirs.record(:leg(:anadyr), [], unseen.words().list().map(word => "{word}"))
  tab.store(:local, "logbook", json.encode(theirs), is_heard: false)
  match change {
    :crack => spell(tab, "tent")
    :undo => tab.click("Undo")
    :start_over => tab.click("Refreeze")
    :cross_again => tab.click("Cross again")
  }

  expect tab.texts(css("hgroup b")) == ["Gulf of Anadyr"]
  expect words_on(tab, "Gulf of Anadyr, 0 stars").join(" ") == unseen
  expect json.decode<Logbook>(tab.stored(:local, "logbook") else "").entries == theirs.entries
  tab.press_in("Word", "escape")
  expect status_line(tab) == "Another tab has changed this crossing. Here it is as it stands."
}

test "a crossing outlasts a reload, and two tabs take turns at it" {
  tab = open_game()
  spell(tab, "sea")
  tab.reload()
  expect log(tab) == ["SEA 12"] and breath(tab) == "Breath 48 of 60"

  other = open_game()
  tab.type("Word", "seas")
  spell(other, "seas")
  wait(200ms)
  tab.press("enter")
  expect status_line(tab) == "SEAS has no new ice to crack."
  expect log(tab) == ["SEA 12", "SEAS 7"] and log(other) == log(tab)
}

test "saved words that can't be played are dropped, and the game goes on" {
  tab = open_game()
  tab.store(
    :local,
    "logbook",
    `{"leg":"anadyr","entries":{"anadyr":{"words":["SEA","QQQ","MAT"]}}}`,
  )
  tab.reload()
  spell(tab, "seas")
  expect log(tab) == ["SEA 12", "SEAS 7"]
  tab.store(:local, "logbook", "not a logbook")
  tab.reload()
  expect log(tab) == [] and status_line(tab) == damage_notice
  tab.press_in("Word", "escape")
  expect status_line(tab).ends_with("Try SEAS.")
}

test "a saved crossing stops before a slur with no message, and keeps its stars" {
  tab = open_game(saved: `{"entries":{"anadyr":{"words":["SEA","PAPIST","SEAS"],"best":47}}}`)
  expect log(tab) == ["SEA 12"] and breath(tab) == "Breath 48 of 60"
  expect status_line(tab).starts_with("The calf can swim")
  spell(tab, "seas")
  expect log(tab) == ["SEA 12", "SEAS 7"] and tab.is_visible("Gulf of Anadyr, 3 stars")
}

const damage_notice = "Some saved progress couldn't be read."

test "a damaged best score is dropped, and the rest outlasts the next save" {
  set_time_limit(120s)
  best = each(`"x"`, "-5", "0", "1.5")
  anadyr = `"anadyr":{"words":["CLAM","TALENT"],"best":47}`
  bering = `"bering":{"words":["SLUSH"],"best":BEST}`.replace("BEST", best)
  tab = open_game(saved: `{"leg":"bering","entries":{` + "{anadyr},{bering}}}")
  expect tab.texts(css("hgroup b")) == ["Bering Strait"] and log(tab) == ["SLUSH 26"]
  expect tab.is_visible("Bering Strait, 0 stars") and status_line(tab) == damage_notice
  spell(tab, "aura")
  tab.reload()
  expect log(tab) == ["SLUSH 26", "AURA 16"] and status_line(tab).starts_with("The calf can swim")
  expect words_on(tab, "Gulf of Anadyr, 3 stars") == ["CLAM", "TALENT"]
}

test "damaged words leave their leg's stars, and a damaged choice of leg is the first" {
  tab = open_game(
    saved: `{"leg":"nowhere","entries":{"anadyr":{"words":7,"best":47},"bering":{"words":["SLUSH"]}}}`
  )
  expect tab.texts(css("hgroup b")) == ["Gulf of Anadyr"] and log(tab) == []
  expect tab.is_visible("Gulf of Anadyr, 3 stars") and status_line(tab) == damage_notice
  tab.click("Bering Strait, 0 stars")
  expect log(tab) == ["SLUSH 26"]
}

fn full_book() -> Logbook {
  var full = Logbook { leg: :bering }
  full.entries["anadyr"] = logbook.Entry { words: ["SEA"], best: 47 }
  full.entries["bering"] = logbook.Entry { words: ["SLUSH"], best: 180 }
  full
}

// The path to each value of the full book, with what should be left if that one is damaged.
fn losses() -> List<(List<Text>, Logbook)> {
  full = full_book()
  var all: List<(List<Text>, Logbook)> = [
    (["leg"], Logbook { ..full, leg: :anadyr }),
    (["entries"], Logbook { leg: :bering }),
  ]

  for name, entry in full.entries {
    var left = copy full
    left.entries[name] = logbook.Entry { best: entry.best }
    all.push((["entries", name, "words"], left))
    left.entries[name] = logbook.Entry { words: entry.words }
    all.push((["entries", name, "best"], left))
    left.entries[name] = logbook.Entry {}
    all.push((["entries", name], left))
  }

  all
}

test "whichever saved value is damaged, the page says so, and saves all the others again" {
  set_time_limit(120s)
  junk = json.parse(each(`"x"`, "-5", `["SEA",7]`)).tree()
  tab = open_game()
  for (path, left) in losses() {
    var damaged = json.parse(json.encode(full_book())).tree()
    expect damaged.put_at(path.map(name => name[..]), junk)
    tab.store(:local, "logbook", damaged.json(), is_heard: false)
    tab.reload()
    expect (path, tab.texts(css("hgroup b"))) == (path, ["{left.leg.title}"])
    expect (path, status_line(tab)) == (path, damage_notice)
    tab.click("Icy Cape, 0 stars")
    kept = json.decode<Logbook>(tab.stored(:local, "logbook") else "")
    for other in Leg.all {
      expect (path, kept.entry(:leg(other))) == (path, left.entry(:leg(other)))
    }
  }
}

type Act = typing | enter | hint | undo | sound | arrow_key

test "the notice of damage stays until the player types or acts, and doesn't come back" {
  set_time_limit(120s)
  tab = open_game(saved: `{"entries":{"anadyr":{"words":["SEA"],"best":0}}}`)
  wait(2s)
  expect status_line(tab) == damage_notice
  match each(Act.all) {
    :typing => tab.type("Word", " ")
    :enter => tab.press("enter")
    :hint => ask_for_hint(tab)
    :undo => tab.click("Undo")
    :sound => tab.click("Sound")
    :arrow_key => tab.press_in("Gulf of Anadyr, 0 stars", "right")
  }

  expect status_line(tab) != damage_notice
  tab.press_in("Word", "escape")
  expect status_line(tab) != damage_notice
}

test "damage that's done while the page is open is reported too" {
  tab = open_game()
  spell(tab, "sea")
  tab.type("Word", "mat")
  tab.store(:local, "logbook", `{"leg":7}`)
  expect status_line(tab) == damage_notice and tab.value("Word") == "mat"
  tab.store(:local, "logbook", none)
  expect status_line(tab).starts_with("MAT takes")
}

test "an open page keeps its progress if the saved text is ruined, and saves it again" {
  tab = open_game()
  spell(tab, "sea")
  tab.store(:local, "logbook", "not a logbook")
  spell(tab, "mat")
  tab.reload()
  expect log(tab) == ["SEA 12", "MAT 17"]
}

test "a tab that missed some damage saves all the rest with its own word" {
  tab = open_game()
  progress = `{"entries":{"bering":{"words":["SLUSH"],"best":"x"}}}`
  tab.store(:local, "logbook", progress, is_heard: false)
  spell(tab, "sea")
  tab.reload()
  expect log(tab) == ["SEA 12"] and words_on(tab, "Bering Strait, 0 stars") == ["SLUSH"]
}

test "a hint comes a letter at a time, and does what it promised" {
  tab = open_game()
  ask_for_hint(tab)
  expect status_line(tab) == "E _ _ _ would move them 8 dots on. Ask again for another letter."
  for _ in 0..4 { ask_for_hint(tab) }
  expect status_line(tab) == "EASE takes 19 breath, and moves them 8 dots on."
  tab.press("enter")
  expect status_line(tab) == "They swim 8 dots on, and she fills her lungs."
}

test "a hint that begins with a word says what that word would do too" {
  tab = open_game()
  tab.click("St. Lawrence Island, 0 stars")
  for _ in 0..3 { ask_for_hint(tab) }
  clue = "SEA _ _ _ would move them 16 dots on. Ask again for another letter."
  preview = "SEA takes 12 breath. It cuts nothing loose yet, but its crack will stay."
  expect tab.value("Word") == "SEA" and status_line(tab) == "{clue} {preview}"
}

test "at each letter of each leg's hint, the page says what Enter would do just if it would crack" {
  set_time_limit(120s)
  start = each(Leg.all)
  ice = start.start()
  tab = open_game(saved: json.encode(Logbook { leg: start }))
  loop {
    ask_for_hint(tab)
    (letters, message) = (tab.value("Word"), status_line(tab))
    preview = advice.on_typing(ice, letters, ice.plan(letters)).text
    expect (letters, message.contains(preview)) == (letters, ice.after(letters) is not none)
    if message == preview { break }
    expect message.starts_with("{letters} _")
  }
}

// Presses Hint until the whole word is in the field.
fn spell_out_hint(tab: BrowserTab) {
  ask_for_hint(tab)
  while status_line(tab).contains("Ask again") { ask_for_hint(tab) }
}

test "where DIE would be the hint, the next best word is, and DIE can still be typed" {
  set_time_limit(120s)
  tab = open_game(saved: `{"leg":"point_hope"}`)
  spell(tab, "heard")
  expect log(tab) == ["HEARD 38"]
  ask_for_hint(tab)
  expect tab.value("Word") == "W"
  expect status_line(tab) == "W _ _ _ _ would move them 8 dots on. Ask again for another letter."
  for _ in 0..4 { ask_for_hint(tab) }
  expect tab.value("Word") == "WEIRD"
  expect status_line(tab) == "WEIRD takes 16 breath, and moves them 8 dots on."
  tab.type("Word", "DIE")
  expect status_line(tab) == "DIE takes 16 breath, and moves them 8 dots on."
}

test "where DEAD would be the hint, the next best word is, and DEAD can still be cracked" {
  set_time_limit(120s)
  tab = open_game(saved: `{"leg":"bathurst"}`)
  for word in ["first", "east"] { spell(tab, word) }
  spell_out_hint(tab)
  expect status_line(tab) == "WADE takes 15 breath, and moves them 6 dots on."
  tab.type("Word", "DEAD")
  expect status_line(tab) == "DEAD takes 12 breath, and moves them 6 dots on."
  tab.press("enter")
  expect log(tab)[2..] == ["DEAD 12"]
}

test "a numbered ice's hints go round a grim word" {
  set_time_limit(120s)
  (number, hinted) =
    each((401, "HARM 25, CEDAR 23, SHIP 43"), (629, "TRUST 23, POINT 36, RIBBON 21"))
  tab = open_game(address: "/?ice={number}", is_still: true)
  for _ in 0..3 {
    spell_out_hint(tab)
    tab.press_in("Word", "enter")
  }

  expect tab.texts(css(".arrival li")).join(", ") == hinted
  expect tab.count(css(".arrival .earned")) == 3
}

test "DREAD and DIET are still hints, though a clue to DIET is DIE" {
  set_time_limit(120s)
  tab = open_game(address: "/?ice=286")
  spell_out_hint(tab)
  tab.press_in("Word", "enter")
  expect log(tab) == ["DREAD 33"]
  for _ in 0..3 { ask_for_hint(tab) }
  expect tab.value("Word") == "DIE"
  ask_for_hint(tab)
  expect status_line(tab) == "DIET takes 34 breath, and moves them 10 dots on."
}

// What's in the field after each of these presses of Hint.
fn clues(tab: BrowserTab, presses: Int) -> List<Text> {
  var given = List<Text>()
  for _ in 0..presses {
    ask_for_hint(tab)
    given.push(tab.value("Word"))
  }

  given
}

test "the clues to SPICE go from SPI to the whole word" {
  set_time_limit(120s)
  tab = open_game(address: "/?ice=63")
  expect clues(tab, 4) == ["S", "SP", "SPI", "SPICE"]
  expect status_line(tab) == "SPICE takes 25 breath, and moves them 10 dots on."
  tab.type("Word", "SPIX")
  expect clues(tab, 1) == ["SPICE"]
}

test "the clues to ASSET go from two letters to four" {
  set_time_limit(120s)
  tab = open_game(address: "/?ice=162")
  spell(tab, "also")
  expect clues(tab, 4) == ["A", "AS", "ASSE", "ASSET"]
}

test "what the clues to TITLE pass over can still be typed and cracked" {
  set_time_limit(120s)
  tab = open_game(address: "/?ice=270")
  for word in ["rest", "tease", "sleet"] { spell(tab, word) }
  expect clues(tab, 3) == ["T", "TI", "TITL"]
  expect status_line(tab) == "TITL _ would move them 12 dots on. Ask again for another letter."
  tab.type("Word", "TIT")
  expect status_line(tab).contains("TIT takes 11 breath")
  tab.press("enter")
  expect log(tab)[3..] == ["TIT 11"]
}

fn whole_hint(tab: BrowserTab) -> Text {
  tab.press_in("Word", "escape")
  spell_out_hint(tab)
  tab.value("Word")
}

test "cracking every hint earns three stars, even after an Undo, a typed word and a reload" {
  set_time_limit(240s)
  (number, par) = each((80, 145), (651, 105), (708, 125), (7134, 105))
  tab = open_game(address: "/?ice={number}", is_still: true)
  first = whole_hint(tab)
  tab.press_in("Word", "enter")
  second = whole_hint(tab)
  expect first != "" and second != ""
  tab.click("Undo")
  expect whole_hint(tab) == first
  spell(tab, first.lower_ascii())
  tab.reload()
  expect whole_hint(tab) == second
  while tab.is_enabled("Hint") and whole_hint(tab) != "" { tab.press_in("Word", "enter") }
  expect tab.texts(css(".goal")) == ["That's within the par of {par}."]
  expect tab.count(css(".arrival .earned")) == 3
}

test "a hint that gains no dots says what it's for" {
  set_time_limit(120s)
  tab = open_game(address: "/?ice=708")
  ask_for_hint(tab)
  expect status_line(tab)
    == "N _ _ _ would open the way for the next word. Ask again for another letter."
  spell_out_hint(tab)
  expect status_line(tab)
    == "NOON takes 8 breath. It cuts nothing loose yet, but its crack will stay."
}

test "a player who leaves Ice 80's detour gets the best word" {
  set_time_limit(120s)
  tab = open_game(address: "/?ice=80")
  spell(tab, "aloes")
  expect log(tab) == ["ALOES 26"]
  spell_out_hint(tab)
  expect status_line(tab) == "ATE takes 24 breath, and moves them 14 dots on."
}

test "where only a grim word would move them on, there's no hint" {
  set_time_limit(120s)
  tab = open_game(address: "/?ice=708")
  spell(tab, "age")
  ask_for_hint(tab)
  expect tab.value("Word") == "" and status_line(tab) == no_hint
  spell(tab, "bomb")
  expect status_line(tab).starts_with("They swim")
}

test "a hint that's still being found is dropped when the ice changes" {
  tab = open_game()
  tab.click("Hint")
  tab.click("Bering Strait, 0 stars")
  wait(100ms)
  expect tab.value("Word") == ""
}

test "a mother who's out of breath gets no hint, and is pointed to Undo" {
  tab = open_game()
  spell(tab, "dim")
  spell(tab, "road")
  expect status_line(tab) == "She has only 5 breath left. Undo gives it back."
  ask_for_hint(tab)
  expect status_line(tab)
    == "No one everyday word moves them on from here. Try two together, or Undo."
}

const no_hint = "No one everyday word moves them on from here. Try two together, or Undo."

// After these words, she has too little breath to move them on.
fn open_stuck_game() -> BrowserTab {
  open_game(saved: `{"entries":{"anadyr":{"words":["DIM","ROAD"]}}}`)
}

test "Hint leaves the typing alone when it has no hint" {
  tab = open_stuck_game()
  tab.type("Word", "SEA")
  ask_for_hint(tab)
  expect tab.value("Word") == "SEA" and status_line(tab) == no_hint
}

test "with no hint, only the message changes, whatever is typed, and until the field does" {
  set_time_limit(120s)
  tab = open_stuck_game()
  for text in ["", " ", "s", " sea ", "tent", "qqq", "paté", "stations"] {
    tab.press_in("Word", "escape")
    tab.type("Word", text)
    (advised, previewed) = (status_line(tab), breath(tab))
    for _ in 0..2 {
      ask_for_hint(tab)
      expect (tab.value("Word"), breath(tab), status_line(tab)) == (text, previewed, no_hint)
    }

    tab.press_in("Word", "enter")
    expect (text, status_line(tab)) == (text, no_hint)
    tab.press_in("Crack", "s")
    expect (text, status_line(tab)) != (text, no_hint)
    tab.click("Erase a letter")
    expect (text, status_line(tab)) == (text, advised)
  }
}

test "the message that there's no hint goes when the ice changes" {
  tab = open_stuck_game()
  tab.type("Word", "sea")
  ask_for_hint(tab)
  tab.click("Undo")
  expect status_line(tab).starts_with("SEA takes")
}

test "a hint is found afresh for each leg" {
  tab = open_game()
  ask_for_hint(tab)
  tab.click("Cape Bathurst, 0 stars")
  ask_for_hint(tab)
  expect status_line(tab).starts_with("F _ _ _ _ would move them 13 dots on.")
}

test "a hint is dropped when another tab changes the ice" {
  tab = open_game()
  ask_for_hint(tab)
  tab.press_in("Word", "escape")
  tab.store(:local, "logbook", `{"leg":"bathurst","entries":{}}`)
  ask_for_hint(tab)
  expect status_line(tab).starts_with("F _ _ _ _ would move them 13 dots on.")
}

test "Undo takes back the last word that was played, and not a saved one that was dropped" {
  tab = open_game()
  tab.store(
    :local,
    "logbook",
    `{"leg":"anadyr","entries":{"anadyr":{"words":["SEA","SEAS","QQQ"]}}}`,
  )
  tab.click("Undo")
  expect log(tab) == ["SEA 12"] and status_line(tab) == "SEAS is taken back."
}

test "a numbered ice is played, taken back and started over as a leg is" {
  set_time_limit(120s)
  tab = open_game(saved: `{"ice":9,"entries":{"ice_9":{"best":200},"ice_2":{"words":["EARN"]}}}`)
  expect tab.texts(css("hgroup b, .tally")) == ["Ice 9", "0 breath spent, par 105"]
  expect breath(tab) == "Breath 55 of 55" and status_line(tab).starts_with("Fresh ice.")
  for word in ["piano", "chord"] { spell(tab, word) }
  tab.reload()
  expect log(tab) == ["PIANO 26", "CHORD 51"]
  tab.click("Undo")
  expect log(tab) == ["PIANO 26"]
  tab.click("Start over")
  expect tab.is_visible("Start Ice 9 over?")
  tab.click("Refreeze")
  kept = json.decode<Logbook>(tab.stored(:local, "logbook") else "")
  expect log(tab) == [] and kept.entry(:ice(9)) == logbook.Entry { best: 200 }
  expect kept.entry(:ice(2)).words == ["EARN"]
}

test "a tab that missed another's words on the same ice shows them, and stays on that ice" {
  tab = open_game(saved: `{"ice":9}`)
  progress = `{"ice":2,"entries":{"ice_9":{"words":["PIANO"]}}}`
  tab.store(:local, "logbook", progress, is_heard: false)
  spell(tab, "ace")
  expect tab.texts(css("hgroup b")) == ["Ice 9"]
  expect log(tab) == ["PIANO 26"] and tab.value("Word") == "ace"
}

test "from a numbered ice, the Tab key reaches the legs" {
  tab = open_game(saved: `{"ice":9}`)
  expect tab.count(css(`[role="tab"][aria-selected="true"]`)) == 0
  expect tab.count(css(`[role="tab"][tabindex="0"]`)) == 1
  tab.click("Gulf of Anadyr, 0 stars")
  expect tab.texts(css("hgroup b")) == ["Gulf of Anadyr"]
}
