import test_tabs { css }
import ./helpers { breath, open_game, spell, status_line }

with test_tabs

test "each leg keeps its own cracks, and leaving one in mid-show leaves nothing behind" {
  tab = open_game()
  spell(tab, "sea")
  tab.type("Word", "mat")
  tab.click("Bering Strait, 0 stars")
  expect breath(tab) == "Breath 55 of 55" and status_line(tab).starts_with("The Diomede Islands")
  tab.reload()
  expect tab.texts(css("hgroup b")) == ["Bering Strait"]
  tab.click("Gulf of Anadyr, 0 stars")
  expect breath(tab) == "Breath 48 of 60"
}

test "from a numbered ice, the Tab key reaches the legs" {
  tab = open_game(saved: `{"ice":9}`)
  expect tab.count(css(`[role="tab"][aria-selected="true"]`)) == 0
  expect tab.count(css(`[role="tab"][tabindex="0"]`)) == 1
  tab.click("Gulf of Anadyr, 0 stars")
  expect tab.texts(css("hgroup b")) == ["Gulf of Anadyr"]
}
