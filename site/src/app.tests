import test_tabs { BrowserTab, css, wait }
import ./helpers { ask_for_hint, breath, log, open_game, spell, status_line }

with test_tabs

// On the first chart, S to E is 6 steps, E to A is 6, and A back to S is 7.
test "the word that the page suggests is previewed, and then does what the preview said" {
  tab = open_game()
  expect status_line(tab).ends_with("Try SEAS.") and breath(tab) == "Breath 60 of 60"
  tab.type("Word", "seas")
  expect status_line(tab) == "SEAS takes 19 breath, and moves them 8 dots on."
  expect breath(tab) == "Breath 60 of 60 −19"
  tab.click("Crack")
  expect status_line(tab) == "They swim 8 dots on, and she fills her lungs."
  expect breath(tab) == "Breath 60 of 60" and tab.value("Word") == ""
}

test "an old crack costs nothing, and a later word can close it" {
  tab = open_game()
  spell(tab, "sea")
  expect breath(tab) == "Breath 48 of 60" and status_line(tab).starts_with("The shore still holds")
  tab.type("Word", "seas")
  expect status_line(tab) == "SEAS takes 7 breath, and moves them 8 dots on."
}

test "a refused word stays in the field, costs nothing, and is told why" {
  tab = open_game()
  spell(tab, "sea")
  for (word, reason) in [
    ("se", "Keep going. A word has at least 3 letters."),
    ("sae", "SAE isn't in the word list."),
    ("quake", "There's no Q on the ice."),
    ("seaquake", "A word has at most 7 letters."),
    ("sea", "SEA has no new ice to crack."),
  ] {
    spell(tab, word)
    expect status_line(tab) == reason and tab.value("Word") != ""
    expect breath(tab).starts_with("Breath 48 of 60")
  }
}

test "a word that takes more breath than she has is refused" {
  tab = open_game()

  // D to I is 11 steps, and I to M is 15. C to R alone is 24.
  spell(tab, "dim")
  spell(tab, "crop")
  expect status_line(tab) == "CROP takes 41 breath, and she has only 34."
  expect breath(tab) == "Breath 34 of 60 −41"
}

test "a letter can be erased, and Escape clears the field" {
  tab = open_game()
  tab.click("Erase a letter")
  tab.type("Word", "seal")
  tab.click("Erase a letter")
  expect tab.value("Word") == "sea"
  tab.press_in("Word", "escape")
  expect tab.value("Word") == "" and breath(tab) == "Breath 60 of 60"
}

test "nothing that a person does at random breaks the page" {
  set_time_limit(120s)
  tab = open_game()
  spell(tab, "seas")
  tab.run_random_steps(60)
}

test "the bar shows what a word would take, and what it would leave" {
  tab = open_game()
  spell(tab, "sea")
  tab.type("Word", "dim")
  wait(1s)
  whole = tab.bounding_box(css(".bar")).width
  expect breath(tab) == "Breath 48 of 60 −26"
  for (part, share) in [(".kept", 48.0 - 26.0), (".needed", 26.0)] {
    expect (tab.bounding_box(css(part)).width - whole * share / 60.0).abs() < 1.0
  }
}

// Whether the whole of something can be seen in its panel, with no scrolling.
fn shows_in(tab: BrowserTab, panel: Str, part: Str) -> Bool {
  (outer, inner) = (tab.bounding_box(css(panel)), tab.bounding_box(css("{panel} {part}")))
  outer.y <= inner.y and inner.y + inner.height <= outer.y + outer.height
}

const small_screens = [(320, 568), (375, 667), (667, 375), (844, 390)]

test "on a small screen, each panel opens with its top showing" {
  set_time_limit(120s)
  (width, height) = each(small_screens)
  tab = open_game(window: (width, height), is_still: true)
  tab.click("How to play")
  expect shows_in(tab, "dialog", "h2")
  tab.press("escape")
  for word in ["seas", "reason"] { spell(tab, word) }
  wait(500ms)
  expect shows_in(tab, ".arrival", ".stars") and shows_in(tab, ".arrival", ".primary")
  expect tab.is_focused("On to St. Lawrence Island")
}

test "a small screen doesn't scroll sideways" {
  (width, height) = each(small_screens)
  expect not open_game(window: (width, height), is_still: true).overflows_horizontally(css("html"))
}

fn expect_fit(tab: BrowserTab, width: Int, height: Int) {
  // A page that could scroll would now have its header off the top.
  tab.scroll_by(css("canvas"), 500.0, 500.0)
  wait(200ms)
  expect not tab.overflows_horizontally(css("html"))
  for box in tab.bounding_boxes(css(".game > :is(header, main, footer), #status, input, button")) {
    expect box.x >= 0.0 and box.x + box.width <= F64(width)
    expect box.y >= 0.0 and box.y + box.height <= F64(height)
  }

  nav = tab.bounding_box(css("nav"))
  expect not tab.bounding_boxes(css("hgroup p > *, .options")).any(other => other.overlaps(nav))

  canvas = tab.bounding_box(css("canvas"))
  others = tab.bounding_boxes(css(".game > :not(main), main > :not(.board), #status"))
  expect not others.any(other => other.overlaps(canvas))
}

test "at 568 by 320 the whole game fits, before a word and after it" {
  tab = open_game(window: (568, 320), is_still: true)
  expect_fit(tab, 568, 320)
  spell(tab, "seas")
  expect_fit(tab, 568, 320)
}

test "on the smallest phone, either way up, the daily ice fits and its number can be typed" {
  set_time_limit(120s)
  (width, height) = each((320, 568), (568, 320))
  tab = open_game(window: (width, height), is_still: true)
  tab.click("Daily ice")
  tab.type("Ice number", "0")
  tab.click("Open")
  wait(500ms)
  for part in ["h2", ".streak", ".today", "input", "#daily-refusal"] {
    expect (part, shows_in(tab, "dialog", part)) == (part, true)
  }

  expect not tab.overflows_horizontally(css("dialog"))
  tab.type("Ice number", "9999")
  tab.click("Open")
  expect tab.texts(css("hgroup b")) == ["Ice 9999"]
  expect_fit(tab, width, height)
}

// Both sides of each width and height at which layout.css changes anything.
const edge_widths: List<Int> =
  [359, 400, 430, 559, 639, 700, 760, 899, 1000, 1150].flat_map(width => [width, width + 1])

const edge_heights = [480, 481]

// The game has to fit a phone of 320 by 568, either way up, and any window that's larger.
fn windows_of(widths: [Int], heights: [Int]) -> List<(Int, Int)> {
  heights.flat_map(
    height => widths.filter(width => max(width, height) >= 568).map(width => (width, height))
  )
}

test "the game fits every window, even with the longest title and the longest kind of message" {
  set_time_limit(120s)
  tab = open_game()
  tab.click("St. Lawrence Island, 0 stars")
  for _ in 0..3 { ask_for_hint(tab) }

  expect status_line(tab).size > 135
  windows = windows_of([568] + edge_widths, [320] + edge_heights)
  for (width, height) in windows + small_screens {
    tab.resize(width, height)
    expect_fit(tab, width, height)
    expect tab.bounding_box(css("canvas")).height > F64(height) / 3.0
  }
}

test "on a small phone, a long word shows whole in the field, whether it's hinted or typed" {
  set_time_limit(120s)
  (width, height) = each((320, 568), (568, 320), (640, 360), (667, 375))
  tab = open_game(window: (width, height), is_still: true, has_touch: true)
  spell(tab, "seas")
  for _ in 0..6 {
    tab.tap("Hint")
    wait(100ms)
  }

  expect tab.value("Word") == "REASON" and not tab.overflows_horizontally("Word")
  expect_fit(tab, width, height)
  tab.type("Word", "mammoth")
  expect not tab.overflows_horizontally("Word")
  expect_fit(tab, width, height)
}

test "on a tablet, a tap at Crack's edge cracks the word" {
  set_time_limit(120s)
  tab = open_game(window: (each(1024, 1001), 768), is_still: true, has_touch: true)
  tab.type("Word", "seas")
  crack = tab.bounding_box("Crack")
  tab.finger_down("Crack", crack.width - 2.0, crack.height / 2.0)
  tab.finger_up()
  expect log(tab) == ["SEAS 19"]
}

// The edges, the smallest phone, a wide screen, and a spread between those.
fn every_window() -> List<(Int, Int)> {
  named = edge_widths + [568, 1920]
  spread = List.filled_by(25, i => 320 + 40 * i).filter(width => not named.has(width))
  windows_of(named + spread, [568, 320])
}

// No word in the list is wider than this one.
const widest_word = "BOWWOWS"

test "in every window, the widest word shows whole, and no button overlaps another" {
  set_time_limit(240s)

  // A numbered ice's card has the most buttons.
  has_touch = each(true, false)
  tab = open_game(address: "/?ice=9", window: (320, 568), is_still: true, has_touch: has_touch)
  for word in ["piano", "chord", "ace"] { spell(tab, word) }
  tab.type("Word", widest_word)
  expect tab.is_visible("Copy result")

  var faults = List<Text>()
  for (width, height) in every_window() {
    tab.resize(width, height)
    if tab.overflows_horizontally(css("html, #word")) { faults.push("cut at {width}x{height}") }
    controls = tab.bounding_boxes(css("button, input"))
    if controls.any(one => controls.count(other => other.overlaps(one)) > 1) {
      faults.push("overlap at {width}x{height}")
    }
  }

  expect faults == []
}
