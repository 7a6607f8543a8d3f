import test_tabs { css }
import ./helpers { breath, open_game, spell, status_line }

with test_tabs

test "a word of eight letters stays whole in the field, and cracks nothing" {
  tab = open_game()
  spell(tab, "STATIONS")
  expect tab.value("Word") == "STATIONS" and status_line(tab) == "A word has at most 7 letters."
  expect breath(tab) == "Breath 60 of 60"
  tab.click("Erase a letter")
  expect status_line(tab) == "STATION takes 31 breath. Ice comes loose, but no gold dot is cleared."
}

test "anything but A to Z is refused, apart from spaces round the word" {
  tab = open_game()
  for typed in ["paté", "sea s", "séasonals"] {
    spell(tab, typed)
    expect tab.value("Word") == typed and status_line(tab) == "Use only the letters A to Z."
    expect breath(tab) == "Breath 60 of 60" and tab.count(css(".log li")) == 0
  }

  spell(tab, "  seasons ")
  expect tab.texts(css(".log li")) == ["SEASONS 42"]
}
