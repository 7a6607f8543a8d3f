import test_tabs { BrowserTab, css, open_blank_tab }

// A low frame rate keeps the tests quick.
pub fn open_game() -> BrowserTab {
  tab = open_blank_tab()
  tab.set_frame_rate(5)
  tab.visit("/")
  tab
}

pub fn spell(tab: BrowserTab, word: Str) {
  tab.type("Word", word)
  tab.press("enter")
}

pub fn status_line(tab: BrowserTab) -> Text { tab.texts(css("#status")).join("") }

pub fn breath(tab: BrowserTab) -> Text { tab.texts(css(".breath span")).join(" ") }
