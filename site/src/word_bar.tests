import test_tabs { BrowserTab }
import ./helpers { breath, click_node, log, open_game, spell, status_line }

with test_tabs

test "a word of eight letters stays whole in the field, and cracks nothing" {
  tab = open_game()
  spell(tab, "STATIONS")
  expect tab.value("Word") == "STATIONS" and status_line(tab) == "A word has at most 7 letters."
  expect breath(tab) == "Breath 60 of 60"
  tab.click("Erase a letter")
  expect status_line(tab) == "STATION takes 31 breath. Ice comes loose, but no gold dot is cleared."
}

test "anything but A to Z is refused, apart from spaces round the word" {
  tab = open_game()
  for typed in ["paté", "sea s", "séasonals"] {
    spell(tab, typed)
    expect tab.value("Word") == typed and status_line(tab) == "Use only the letters A to Z."
    expect breath(tab) == "Breath 60 of 60" and log(tab) == []
  }

  spell(tab, "  seasons ")
  expect log(tab) == ["SEASONS 42"]
}

// Every way that the page has of changing what's in the field.
type Way = typing | pasting | typing_elsewhere | tapping | erasing

fn fill_field(tab: BrowserTab, way: Way, text: Str) {
  tab.press_in("Word", "escape")
  match way {
    :typing => tab.type("Word", text)
    :pasting => tab.paste("Word", text)
    // A space would press the button.
    :typing_elsewhere => for key in text.chars {
      if key == ' ' { tab.press_in("Word", "space") } else { tab.press_in("Crack", "{key}") }
    }
    :tapping => {
      tab.type("Word", text.strip_suffix("s") else panic("the spot that's tapped is an S"))
      click_node(tab, 22.0, 8.0)
    }
    :erasing => {
      tab.paste("Word", "{text}7 é🐋")
      for _ in 0..2 {
        tab.click("Erase a letter")
        tab.press_in("Crack", "backspace")
      }
    }
  }
}

// Each of these is one slip away from SEAS or SEASONS, which can both be cracked.
fn slips() -> List<Text> {
  var all = List<Text>()
  for stray in ["7", "-", "é", "ſ"] { all.extend(["{stray}seas", "sea{stray}s"]) }
  all + ["sea s", "seasonss", " seasonals"]
}

test "however the field is filled it keeps all of it, and Enter cracks that word or none" {
  set_time_limit(120s)
  way = each(Way.all)
  tab = open_game()
  for text in slips() {
    fill_field(tab, way, text)
    tab.press_in("Word", "enter")
    expect tab.value("Word").lower_ascii() == text
    expect (text, breath(tab), log(tab)) == (text, "Breath 60 of 60", [])
  }

  fill_field(tab, way, "   seasons")
  tab.press_in("Word", "enter")
  expect log(tab) == ["SEASONS 42"]
}

test "Erase takes off a space, or all of a character that's made of several" {
  tab = open_game()
  tab.paste("Word", "se\u{301}👍🏽 ")
  for left in ["se\u{301}👍🏽", "se\u{301}", "s", "", ""] {
    tab.click("Erase a letter")
    expect tab.value("Word") == left
  }
}

test "the space bar presses a button, and types nothing" {
  tab = open_game()
  tab.type("Word", "seas")
  tab.press_in("Erase a letter", "space")
  expect tab.value("Word") == "sea"
}

test "a slur is refused, and a word that's in the list is previewed" {
  tab = open_game()
  spell(tab, "PAPIST")
  expect status_line(tab) == "PAPIST isn't in the word list."
  tab.type("Word", "LEAPT")
  expect status_line(tab) == "LEAPT takes 26 breath. Ice comes loose, but no gold dot is cleared."
}

test "a slur is refused on any leg that has its letters" {
  tab = open_game()
  tab.click("Bering Strait, 0 stars")
  spell(tab, "GIMP")
  expect status_line(tab) == "GIMP isn't in the word list." and log(tab) == []
}
