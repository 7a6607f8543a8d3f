import test_tabs { BrowserTab, css, wait }
import ./helpers { breath, clock_at, log, open_game, spell, status_line }

with test_tabs

fn cross(tab: BrowserTab, words: Str) {
  for word in words.words() { spell(tab, word) }
  wait(7s)
}

fn card(tab: BrowserTab) -> List<Text> {
  tab.texts(css(".arrival :is(h2, .score, li, .goal, .total)"))
}

test "the card waits for the whales, adds up the crossing, and leads to the next leg" {
  tab = open_game()
  spell(tab, "seas")
  spell(tab, "reason")
  expect card(tab) == [] and tab.texts(css(".tally")) == ["49 breath spent, par 70"]
  wait(7s)
  expect card(tab) == [
    "Gulf of Anadyr is behind them",
    "49 breath in 2 words",
    "SEAS 19",
    "REASON 30",
    "That's within the par of 70.",
  ]
  expect tab.count(css(".arrival .earned")) == 3 and tab.is_visible("Gulf of Anadyr, 3 stars")
  tab.press("enter")
  expect tab.texts(css("hgroup b, .tally")) == ["St. Lawrence Island", "0 breath spent, par 100"]
  expect card(tab) == []
}

test "a worse crossing earns fewer stars, and leaves the best score alone" {
  tab = open_game()
  cross(tab, "seas reason")
  tab.click("Cross again")
  cross(tab, "ease spite swim twist tried")
  expect card(tab)[1] == "88 breath in 5 words"
  expect card(tab).last() == "Cross in 70 for a third star. Your best is 49."
  expect tab.count(css(".arrival .earned")) == 2 and tab.is_visible("Gulf of Anadyr, 3 stars")
}

test "the last leg ends the migration" {
  tab = open_game()
  tab.click("Cape Bathurst, 0 stars")
  expect breath(tab) == "Breath 45 of 45"
  cross(tab, "feat fist smoke crack hush")
  expect card(tab)[..2] == ["Summer waters at last", "130 breath in 5 words"]
  expect card(tab).last() == "You have 3 of the migration's 21 stars."
}

test "the last card adds up every leg's stars, and crossing again leaves them all" {
  tab = open_game()
  tab.store(
    :local,
    "logbook",
    """
      \{"leg":"bathurst","entries":\{
        "anadyr":\{"words":["SEA"],"best":106},
        "bering":\{"words":[],"best":180},
        "bathurst":\{"words":["FEAT","FIST","SMOKE","CRACK","HUSH"],"best":130}
      }}
      """,
  )
  expect card(tab).last() == "You have 6 of the migration's 21 stars."
  tab.click("Cross again")
  expect card(tab) == [] and tab.texts(css(".tally")) == ["0 breath spent, par 145"]
  expect tab.is_visible("Cape Bathurst, 3 stars") and tab.is_visible("Bering Strait, 2 stars")
  tab.click("Gulf of Anadyr, 1 star")
  expect log(tab) == ["SEA 12"]
}

expect verdict(:leg(:anadyr), 106) == "Cross in 105 for a second star."

test "undoing the last word while the whales swim brings no card" {
  tab = open_game()
  spell(tab, "seas")
  spell(tab, "reason")
  tab.click("Undo")
  wait(7s)
  expect card(tab) == [] and log(tab) == ["SEAS 19"]
}

test "the arrow keys go along the legs, and an old card doesn't take the focus from them" {
  tab = open_game()
  cross(tab, "seas reason")
  tab.click("St. Lawrence Island, 0 stars")
  tab.press("left")
  expect card(tab)[0] == "Gulf of Anadyr is behind them"
  tab.press("right")
  tab.press("right")
  expect tab.texts(css("hgroup b")) == ["Bering Strait"]
}

// Leaves the word that gets them across in the field.
fn open_at_last_word(is_still: Bool) -> BrowserTab {
  tab = open_game(is_still: is_still)
  spell(tab, "clam")
  tab.type("Word", "talent")
  tab
}

test "with reduced motion, a double Enter on the last word doesn't skip the card" {
  tab = open_at_last_word(is_still: true)
  tab.press("enter")
  tab.press("enter")
  expect card(tab).has("47 breath in 2 words")
  wait(1s)
  tab.press("enter")
  expect tab.texts(css("hgroup b")) == ["St. Lawrence Island"]
}

type Slip = pressed_again | held

test "the key that cracks the last word does nothing more, pressed again or held, and later goes on" {
  set_time_limit(120s)
  tab = open_at_last_word(is_still: each(true, false))
  (control, key) = each(("Word", "enter"), ("Crack", "enter"), ("Crack", "space"))
  tab.focus(control)
  match each(Slip.all) {
    :pressed_again => {
      tab.press(key)
      wait(400ms)
      tab.press(key)
      expect tab.count(css(".refused")) == 0
      wait(7s)
    }
    // It's held for longer than the whales take to arrive.
    :held => {
      tab.key_down(key)
      for _ in 0..7 {
        wait(1s)
        tab.key_repeat(key)
        expect tab.count(css(".refused")) == 0
      }

      tab.key_up(key)
      if key == "space" { wait(7s) }  // A space presses a button only when it's let go.
    }
  }

  expect card(tab).has("47 breath in 2 words")
  tab.press(key)
  expect tab.texts(css("hgroup b")) == ["St. Lawrence Island"]
}

test "the last leg's card offers today's ice, which moves on at midnight" {
  with Clock = clock_at("2027-01-09T23:59:50Z") {
    tab = open_game(saved: `{"leg":"bathurst","entries":{"ice_9":{"best":86}}}`)
    cross(tab, "feat fist smoke crack hush")
    expect card(tab).last() == "You have 3 of the migration's 21 stars."
    expect tab.is_focused("Today: Ice 9")
    wait(4s)
    tab.click("Today: Ice 10")
    expect tab.texts(css("hgroup b")) == ["Ice 10"] and card(tab) == []
  }
}

test "a grim word in a saved crossing counts like any other" {
  saved = `{"ice":629,"entries":{"ice_629":{"words":["TRUST","POINT","BOMB"],"best":80}}}`
  tab = open_game(saved: saved)
  expect card(tab)[1..5] == ["80 breath in 3 words", "TRUST 23", "POINT 36", "BOMB 21"]
  expect tab.count(css(".arrival .earned")) == 3
  expect status_line(tab) == "They're across, in open water."
}

test "a numbered ice's card outlasts a double Enter, and then leads to another ice" {
  tab = open_game(address: "/?ice=9", is_still: true)
  for word in ["piano", "chord", "ace"] { spell(tab, word) }
  tab.press("enter")
  expect card(tab) == [
    "Ice 9 is behind them",
    "86 breath in 3 words",
    "PIANO 26",
    "CHORD 51",
    "ACE 9",
    "That's within the par of 105.",
  ]
  expect tab.count(css(".arrival .earned")) == 3 and tab.is_focused("Another ice")
  wait(1s)
  tab.press("enter")
  title = tab.texts(css("hgroup b"))[0]
  expect title.starts_with("Ice ") and title != "Ice 9" and card(tab) == []
  tab.visit("/?ice=9")
  tab.click("Another ice")
  expect tab.texts(css("hgroup b")) != [title]
}

test "a numbered ice's card says what the next star takes" {
  set_time_limit(120s)
  tab = open_game(address: "/?ice=9")
  cross(tab, "spear push scope trick season")
  expect card(tab)[1] == "205 breath in 5 words" and tab.count(css(".arrival .earned")) == 1
  expect card(tab).last() == "Cross in 157 for a second star."
  tab.click("Cross again")
  cross(tab, "apron pain fence hour")
  expect card(tab)[1] == "111 breath in 4 words" and tab.count(css(".arrival .earned")) == 2
  expect card(tab).last() == "Cross in 105 for a third star."
}

test "with a best on every number but one, Another ice finds that one" {
  set_time_limit(120s)
  bests = List
    .filled_by(9999, i => i + 1)
    .filter(number => number != 9 and number != 7777)
    .map(number => "\"ice_{number}\":\{\"best\":99}")
  crossed = `"ice_9":{"words":["PIANO","CHORD","ACE"],"best":86}`
  tab = open_game(saved: "\{\"ice\":9,\"entries\":\{{bests.join(",")},{crossed}}}")
  tab.click("Another ice")
  expect tab.texts(css("hgroup b")) == ["Ice 7777"]
}
