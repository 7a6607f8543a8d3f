import test_tabs { BrowserTab, css, wait }
import ./helpers { open_game, spell }

with test_tabs

// Leaves words to take back and letters in the field, and lists the buttons that act on them.
fn ready_tools(tab: BrowserTab) -> List<Text> {
  for word in ["sea", "mat"] { spell(tab, word) }
  tab.type("Word", "tents")
  tab.texts(css(".tools button")) + ["Erase a letter"]
}

fn settle(tab: BrowserTab) {
  wait(200ms)
  if tab.is_visible("Cancel") { tab.press("escape") }
  wait(200ms)
}

test "after a click on any tool, Enter goes to the word" {
  tab = open_game()
  for tool in ready_tools(tab) {
    tab.click(tool)
    settle(tab)
    expect (tool, tab.is_focused("Word")) == (tool, true)
  }
}

test "after Enter on any tool, Enter goes to that tool again, and cracks nothing" {
  tab = open_game()
  for tool in ready_tools(tab) {
    tab.press_in(tool, "enter")
    settle(tab)
    expect (tool, tab.is_focused(tool)) == (tool, true)
  }
}
