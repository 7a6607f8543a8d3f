// Saved progress that can't all be read or played.
import json
import test_tabs { css, wait }
import ./helpers { ask_for_hint, breath, crossing, log, open_game, spell, status_line, words_on }
import ./rules/legs { Leg }
import ./rules/logbook { Logbook }

with test_tabs

const damage_notice = "Some saved progress couldn't be read."

test "saved words that can't be played are dropped, and the game goes on" {
  tab = open_game()
  tab.store(
    :local,
    "logbook",
    `{"leg":"anadyr","entries":{"anadyr":{"words":["SEA","QQQ","MAT"]}}}`,
  )
  tab.reload()
  spell(tab, "seas")
  expect log(tab) == ["SEA 12", "SEAS 7"]
  tab.store(:local, "logbook", "not a logbook")
  tab.reload()
  expect log(tab) == [] and status_line(tab) == damage_notice
  tab.press_in("Word", "escape")
  expect status_line(tab).ends_with("Try SEAS.")
}

test "a saved word is played by its letters alone, and its other characters aren't damage" {
  tab = open_game(saved: `{"entries":{"anadyr":{"words":["s-e a","seas"]}}}`)
  expect crossing(tab) == ["Gulf of Anadyr", "SEA 12", "SEAS 7"]
  expect status_line(tab).starts_with("The calf can swim")
}

test "a saved crossing stops before a slur with no message, and keeps its stars" {
  tab = open_game(saved: `{"entries":{"anadyr":{"words":["SEA","PAPIST","SEAS"],"best":47}}}`)
  expect log(tab) == ["SEA 12"] and breath(tab) == "Breath 48 of 60"
  expect status_line(tab).starts_with("The calf can swim")
  spell(tab, "seas")
  expect log(tab) == ["SEA 12", "SEAS 7"] and tab.is_visible("Gulf of Anadyr, 3 stars")
}

test "a damaged best score is dropped, and the rest outlasts the next save" {
  set_time_limit(120s)
  best = each(`"x"`, "-5", "0", "1.5")
  anadyr = `"anadyr":{"words":["CLAM","TALENT"],"best":47}`
  bering = `"bering":{"words":["SLUSH"],"best":BEST}`.replace("BEST", best)
  tab = open_game(saved: `{"leg":"bering","entries":{` + "{anadyr},{bering}}}")
  expect tab.texts(css("hgroup b")) == ["Bering Strait"] and log(tab) == ["SLUSH 26"]
  expect tab.is_visible("Bering Strait, 0 stars") and status_line(tab) == damage_notice
  spell(tab, "aura")
  tab.reload()
  expect log(tab) == ["SLUSH 26", "AURA 16"] and status_line(tab).starts_with("The calf can swim")
  expect words_on(tab, "Gulf of Anadyr, 3 stars") == ["CLAM", "TALENT"]
}

test "damaged words leave their leg's stars, and a damaged choice of leg is the first" {
  tab = open_game(
    saved: `{"leg":"nowhere","entries":{"anadyr":{"words":7,"best":47},"bering":{"words":["SLUSH"]}}}`
  )
  expect tab.texts(css("hgroup b")) == ["Gulf of Anadyr"] and log(tab) == []
  expect tab.is_visible("Gulf of Anadyr, 3 stars") and status_line(tab) == damage_notice
  tab.click("Bering Strait, 0 stars")
  expect log(tab) == ["SLUSH 26"]
}

fn full_book() -> Logbook {
  var full = Logbook { leg: :bering }
  full.entries["anadyr"] = logbook.Entry { words: ["SEA"], best: 47 }
  full.entries["bering"] = logbook.Entry { words: ["SLUSH"], best: 180 }
  full
}

// The path to each value of the full book, with what should be left if that one is damaged.
fn losses() -> List<(List<Text>, Logbook)> {
  full = full_book()
  var all: List<(List<Text>, Logbook)> = [
    (["leg"], Logbook { ..full, leg: :anadyr }),
    (["entries"], Logbook { leg: :bering }),
  ]

  for name, entry in full.entries {
    var left = copy full
    left.entries[name] = logbook.Entry { best: entry.best }
    all.push((["entries", name, "words"], left))
    left.entries[name] = logbook.Entry { words: entry.words }
    all.push((["entries", name, "best"], left))
    left.entries[name] = logbook.Entry {}
    all.push((["entries", name], left))
  }

  all
}

test "whichever saved value is damaged, the page says so, and saves all the others again" {
  set_time_limit(120s)
  junk = json.parse(each(`"x"`, "-5", `["SEA",7]`)).tree()
  tab = open_game()
  for (path, left) in losses() {
    var damaged = json.parse(json.encode(full_book())).tree()
    expect damaged.put_at(path.map(name => name[..]), junk)
    tab.store(:local, "logbook", damaged.json(), is_heard: false)
    tab.reload()
    expect (path, tab.texts(css("hgroup b"))) == (path, ["{left.leg.title}"])
    expect (path, status_line(tab)) == (path, damage_notice)
    tab.click("Icy Cape, 0 stars")
    kept = json.decode<Logbook>(tab.stored(:local, "logbook") else "")
    for other in Leg.all {
      expect (path, kept.entry(:leg(other))) == (path, left.entry(:leg(other)))
    }
  }
}

type Act = typing | enter | hint | undo | sound | arrow_key

test "the notice of damage stays until the player types or acts, and doesn't come back" {
  set_time_limit(120s)
  tab = open_game(saved: `{"entries":{"anadyr":{"words":["SEA"],"best":0}}}`)
  wait(2s)
  expect status_line(tab) == damage_notice
  match each(Act.all) {
    :typing => tab.type("Word", " ")
    :enter => tab.press("enter")
    :hint => ask_for_hint(tab)
    :undo => tab.click("Undo")
    :sound => tab.click("Sound")
    :arrow_key => tab.press_in("Gulf of Anadyr, 0 stars", "right")
  }

  expect status_line(tab) != damage_notice
  tab.press_in("Word", "escape")
  expect status_line(tab) != damage_notice
}

test "damage that's done while the page is open is reported too" {
  tab = open_game()
  spell(tab, "sea")
  tab.type("Word", "mat")
  tab.store(:local, "logbook", `{"leg":7}`)
  expect status_line(tab) == damage_notice and tab.value("Word") == "mat"
  tab.store(:local, "logbook", none)
  expect status_line(tab).starts_with("MAT takes")
}

test "an open page keeps its progress if the saved text is ruined, and saves it again" {
  tab = open_game()
  spell(tab, "sea")
  tab.store(:local, "logbook", "not a logbook")
  spell(tab, "mat")
  tab.reload()
  expect log(tab) == ["SEA 12", "MAT 17"]
}

test "a tab that missed some damage saves all the rest with its own word" {
  tab = open_game()
  progress = `{"entries":{"bering":{"words":["SLUSH"],"best":"x"}}}`
  tab.store(:local, "logbook", progress, is_heard: false)
  spell(tab, "sea")
  tab.reload()
  expect log(tab) == ["SEA 12"] and words_on(tab, "Bering Strait, 0 stars") == ["SLUSH"]
}
