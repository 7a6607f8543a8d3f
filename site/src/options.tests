import test_tabs { css, wait }
import ./helpers { open_game, spell }

with test_tabs

test "the sound can be turned off in the middle of a crack, and stays off" {
  tab = open_game()
  expect tab.attribute("Sound", "aria-pressed") == "true"
  spell(tab, "seas")
  wait(1s)
  tab.click("Sound")
  wait(5s)
  tab.reload()
  expect tab.attribute("Sound", "aria-pressed") == "false"
  expect tab.texts(css(".log li")) == ["SEAS 19"]
}
