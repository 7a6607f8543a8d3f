import test_tabs { css, wait }
import ./helpers { breath, crossing, open_game, spell, status_line }

with test_tabs

const bad_number = "Choose ice from 1 to 9999."
const on_leg_three = `{"leg":"bering","entries":{"bering":{"words":["SLUSH"]}}}`

test "a link opens its ice with any progress, and a reload returns to what was showing" {
  set_time_limit(120s)
  tab = open_game(address: "/?ice=426")
  expect breath(tab) == "Breath 55 of 55" and tab.is_focused("Word")
  spell(tab, "scarf")
  tab.reload()
  expect crossing(tab) == ["Ice 426", "SCARF 50"]
  tab.click("Bering Strait, 0 stars")
  expect tab.count(css(`[role="tab"]:focus`)) == 1
  tab.reload()
  expect crossing(tab) == ["Bering Strait"]
  tab.visit("/?ice=426")
  expect crossing(tab) == ["Ice 426", "SCARF 50"]
  tab.visit("/")
  expect crossing(tab) == ["Ice 426", "SCARF 50"] and tab.address() == "/?ice=426"
}

test "a number is the same ice in another browser, on another day and with other progress" {
  set_time_limit(120s)
  first = open_game(address: "/?ice=426")
  seen = (first.name_of(css("canvas")), first.texts(css(".tally")))
  first.close()
  wait(30h)
  second =
    open_game(saved: on_leg_three, address: "/?ice=426", zone: "Asia/Tokyo", browser: "phone")
  expect (second.name_of(css("canvas")), second.texts(css(".tally"))) == seen
  expect seen.0.ends_with(
    "are P, O, L, C, N, E, F, A, H, S, H, E, G, S, O, L, T, P, I, R, N, E, A, T, U, A, M."
  )
  expect seen.1 == ["0 breath spent, par 100"]
}

test "a link to anything but a number from 1 to 9999 says so, and changes nothing" {
  set_time_limit(120s)
  tab = open_game(saved: on_leg_three)
  for text in ["0", "10000", "1.5", "abc", "", "-9", "%FF"] {
    tab.visit("/?ice={text}")
    expect (text, status_line(tab)) == (text, bad_number)
    expect crossing(tab) == ["Bering Strait", "SLUSH 26"]
    expect tab.stored(:local, "logbook") == on_leg_three
  }

  tab.type("Word", "aura")
  expect status_line(tab).starts_with("AURA takes")
}

test "a link doesn't hide the notice of damage" {
  (text, notice) = each(("9", ""), ("0", " {bad_number}"))
  tab = open_game(saved: `{"entries":{"ice_2":{"best":0}}}`, address: "/?ice={text}")
  expect status_line(tab) == "Some saved progress couldn't be read.{notice}"
}

test "a tab that came by a link follows another to a leg, and a reload leaves it there" {
  set_time_limit(120s)
  tab = open_game(address: "/?ice=9")
  open_game().click("Icy Cape, 0 stars")
  wait(200ms)
  expect crossing(tab) == ["Icy Cape"]
  tab.reload()
  expect crossing(tab) == ["Icy Cape"]
}

test "a link opens its ice while the browser can't save" {
  tab = open_game(saved: on_leg_three)
  tab.set_storage_full(true)
  tab.visit("/?ice=9")
  expect crossing(tab) == ["Ice 9"]
}

test "a damaged best on one ice loses nothing else, of the numbered ice or of the legs" {
  set_time_limit(120s)
  legs_only = `{"leg":"bering","entries":{"anadyr":{"words":["CLAM","TALENT"],"best":47},"bering":{"words":["SLUSH"]}}}`
  tab = open_game(saved: legs_only)
  expect status_line(tab).starts_with("The calf can swim")
  tab.visit("/?ice=2")
  for word in ["earn", "rapid", "tied", "gong"] { spell(tab, word) }
  tab.visit("/?ice=3")
  spell(tab, "label")
  saved = tab.stored(:local, "logbook") else ""
  expect saved.contains(`"best":115`)
  tab.store(:local, "logbook", saved.replace(`"best":115`, `"best":"x"`), is_heard: false)
  tab.reload()
  expect status_line(tab) == "Some saved progress couldn't be read."
  expect crossing(tab) == ["Ice 3", "LABEL 31"]
  tab.visit("/?ice=2")
  expect crossing(tab) == ["Ice 2", "EARN 24", "RAPID 38", "TIED 23", "GONG 30"]
  expect tab.stored(:local, "logbook")
    == saved.replace(`,"best":115`, "").replace(`"ice":3`, `"ice":2`)
  tab.click("Bering Strait, 0 stars")
  expect crossing(tab) == ["Bering Strait", "SLUSH 26"]
    and tab.is_visible("Gulf of Anadyr, 3 stars")
}
