import test_tabs { css, wait }
import ./helpers { log, open_game, spell }

with test_tabs

test "the sound can be turned off in the middle of a crack, and stays off" {
  tab = open_game()
  expect tab.attribute("Sound", "aria-pressed") == "true"
  spell(tab, "seas")
  wait(1s)
  tab.click("Sound")
  wait(5s)
  tab.reload()
  expect tab.attribute("Sound", "aria-pressed") == "false"
  expect log(tab) == ["SEAS 19"]
}

test "the help opens and closes, and keys pressed in it spell nothing" {
  tab = open_game()
  tab.click("How to play")
  expect tab.is_visible("Cut a slab loose")
  expect tab.has_text(
    css("dialog"),
    "Press Daily ice for today's, or for any number from 1 to 9999.",
  )
  tab.press("s")
  tab.click("Back to the ice")
  expect not tab.is_visible("Cut a slab loose") and tab.value("Word") == ""
}

test "on a phone, the help opens at its beginning" {
  tab = open_game(window: (375, 667))
  tab.click("How to play")
  wait(500ms)
  expect tab.bounding_box(css("#help-title")).y > 0.0
}
