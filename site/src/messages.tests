// Which message shows under the ice, and how long each lasts.
import test_tabs { css, wait }
import ./helpers { ask_for_hint, crossing, open_game, spell, status_line, whole_hint }

with test_tabs

test "a hint outlasts other typing, and is spoken of whenever the field holds its start" {
  set_time_limit(120s)
  tab = open_game()
  tab.type("Word", "EA")
  expect status_line(tab) == "Keep going. A word has at least 3 letters."
  ask_for_hint(tab)
  expect tab.value("Word") == "EAS"
  tab.type("Word", "MAT")
  expect status_line(tab)
    == "MAT takes 17 breath. It cuts nothing loose yet, but its crack will stay."
  tab.type("Word", "EA")
  expect status_line(tab) == "EA _ _ would move them 8 dots on. Ask again for another letter."
}

test "what a word did outlasts typing, but not a reload" {
  tab = open_game()
  spell(tab, "SEAS")
  tab.type("Word", "X")
  expect status_line(tab) == "There's no X on the ice."
  tab.click("Erase a letter")
  expect status_line(tab) == "They swim 8 dots on, and she fills her lungs."
  tab.reload()
  expect status_line(tab)
    == "The calf can swim as far as the gold dots. Open a pool on one of them."
}

test "once they're across the page says so, even with a word typed, until Undo" {
  set_time_limit(120s)
  tab = open_game()
  for word in ["SEAS", "REASON"] { spell(tab, word) }
  wait(7s)
  tab.type("Word", "MAT")
  expect tab.count(css(".arrival")) == 1 and status_line(tab) == "They're across, in open water."
  tab.press_in("Word", "escape")
  tab.click("Undo")
  expect tab.count(css(".arrival")) == 0 and status_line(tab) == "REASON is taken back."
  expect tab.is_visible("Gulf of Anadyr, 3 stars") and whole_hint(tab) == "REASON"
}

test "the typed word and its message outlast Undo and Cancel, but not Refreeze" {
  tab = open_game()
  for word in ["SEA", "MAT"] { spell(tab, word) }
  tab.type("Word", "TENT")
  preview = "TENT takes 17 breath. Ice comes loose, but no gold dot is cleared."
  tab.click("Undo")
  expect tab.value("Word") == "TENT" and status_line(tab) == preview
  for button in ["Start over", "Cancel"] { tab.click(button) }
  expect tab.value("Word") == "TENT" and status_line(tab) == preview
  for button in ["Start over", "Refreeze"] { tab.click(button) }
  expect tab.value("Word") == ""
}

test "a bad link is reported over the saved ice, and a reload doesn't report it again" {
  saved = `{"leg":"bering","ice":9,"entries":{"ice_9":{"words":["PIANO"]}}}`
  tab = open_game(saved: saved, address: "/?ice=abc")
  expect crossing(tab) == ["Ice 9", "PIANO 26"] and status_line(tab) == "Choose ice from 1 to 9999."
  expect tab.address() == "/?ice=9"
  tab.reload()
  expect crossing(tab) == ["Ice 9", "PIANO 26"]
    and status_line(tab).starts_with("The calf can swim")
}
