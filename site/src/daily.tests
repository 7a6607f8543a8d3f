import test_tabs { BrowserTab, css, wait }
import ./helpers { breath, clock_at, crossing, open_game, spell }

with test_tabs

fn offer(tab: BrowserTab) -> List<Text> { tab.texts(css(".today, .streak")) }

fn choose(tab: BrowserTab, number: Str) {
  tab.click("Daily ice")
  tab.type("Ice number", number)
  tab.press("enter")
}

test "today's ice goes by the player's own calendar" {
  set_time_limit(120s)
  (moment, zone, number) = each(
    ("2027-01-09T12:00:00Z", "UTC", 9),
    ("2027-01-09T20:00:00Z", "America/Los_Angeles", 9),
    ("2027-01-10T07:30:00Z", "America/Los_Angeles", 9),
    ("2027-01-09T20:00:00Z", "Asia/Tokyo", 10),
    ("2028-03-01T12:00:00Z", "UTC", 426),
    ("2026-12-31T12:00:00Z", "UTC", 1),
  )
  with Clock = clock_at(moment) {
    tab = open_game(zone: zone)
    tab.click("Daily ice")
    expect offer(tab) == ["Streak: 0", "Today: Ice {number}"]
    tab.click("Today: Ice {number}")
    expect crossing(tab) == ["Ice {number}"] and breath(tab) == "Breath 55 of 55"
    expect offer(tab) == [] and tab.is_focused("Word")
  }
}

test "at midnight the offer moves on, and the crossing stays" {
  set_time_limit(120s)
  with Clock = clock_at("2027-01-09T23:59:57Z") {
    tab = open_game(saved: `{"entries":{"ice_8":{"best":90}}}`, address: "/?ice=9")
    spell(tab, "piano")
    tab.click("Daily ice")
    expect offer(tab) == ["Streak: 1", "Today: Ice 9"]
    is_left_open = each(true, false)
    if not is_left_open { tab.click("Close") }
    wait(4s)
    if not is_left_open { tab.click("Daily ice") }
    expect offer(tab) == ["Streak: 0", "Today: Ice 10"]
    tab.press("escape")
    expect crossing(tab) == ["Ice 9", "PIANO 26"]
  }
}

test "a number that's typed opens its ice, and nothing then acts on the crossing that was left" {
  set_time_limit(120s)
  tab = open_game()
  tab.type("Word", "seas")
  tab.click("Hint")
  choose(tab, "426")
  tab.press("enter")
  wait(200ms)
  expect crossing(tab) == ["Ice 426"] and tab.value("Word") == ""
  for key in ["s", "c", "a", "r", "f", "enter"] { tab.press(key) }
  expect crossing(tab) == ["Ice 426", "SCARF 50"]
  tab.click("Gulf of Anadyr, 0 stars")
  expect crossing(tab) == ["Gulf of Anadyr"]
}

test "typing anything but a number from 1 to 9999 says so, and changes nothing" {
  set_time_limit(120s)
  saved = `{"leg":"bering","entries":{"bering":{"words":["SLUSH"]}}}`
  tab = open_game(saved: saved)
  tab.type("Word", "aura")
  tab.click("Daily ice")
  for text in ["0", "10000", "1.5", "abc", ""] {
    tab.type("Ice number", text)
    expect tab.texts(css("#daily-refusal")).join("") == ""
    tab.press_in("Ice number", "enter")
    expect (text, tab.texts(css("#daily-refusal"))) == (text, ["Choose ice from 1 to 9999."])
  }

  tab.click("Close")
  expect crossing(tab) == ["Bering Strait", "SLUSH 26"] and tab.value("Word") == "aura"
  expect tab.stored(:local, "logbook") == saved
}

fn streak_shown(tab: BrowserTab) -> Text {
  tab.click("Daily ice")
  streak = tab.texts(css(".streak")).join("")
  tab.click("Close")
  streak
}

test "the streak grows with each gap that's filled, and Cross again doesn't break it" {
  set_time_limit(120s)
  with Clock = clock_at("2027-01-09T12:00:00Z") {
    bests = [4, 6, 7, 8, 10].map(number => "\"ice_{number}\":\{\"best\":99}").join(",")
    tab = open_game(saved: "\{\"entries\":\{{bests}}}", is_still: true)
    expect streak_shown(tab) == "Streak: 3"
    choose(tab, "9")
    for word in ["piano", "chord", "ace"] { spell(tab, word) }
    expect streak_shown(tab) == "Streak: 4"
    choose(tab, "5")
    for word in ["shift", "night", "grant"] { spell(tab, word) }
    expect streak_shown(tab) == "Streak: 6"
    tab.click("Cross again")
    expect streak_shown(tab) == "Streak: 6"
  }
}

test "on a phone, choosing an ice doesn't raise the keyboard over it" {
  tab = open_game(has_touch: true)
  tab.tap("Daily ice")
  tab.tap(css(".today"))
  expect crossing(tab) == ["Ice 60"] and not tab.is_focused("Word")
}
