import clock { FakeClock }
import test_tabs { BrowserTab, css, open_blank_tab, wait }
import time

// `is_still` asks for reduced motion, so the preview's dots stand still and each word lands at
// once. Tabs share what's saved if they're in the same `browser`.
pub fn open_game(
  saved: Str? = none,
  address: Str = "/",
  window: (Int, Int)? = none,
  is_still: Bool = false,
  has_touch: Bool = false,
  zone: Str? = none,
  browser: Str = "tab",
) -> BrowserTab {
  tab = open_blank_tab(browser: browser)
  if saved is not none { tab.store(:local, "logbook", saved) }
  if window is some((width, height)) { tab.resize(width, height) }
  if is_still { tab.set_reduced_motion(true) }
  if has_touch { tab.add_touch_screen() }
  if zone is some(name) { tab.set_time_zone(name) }

  // A low frame rate keeps the tests quick.
  tab.set_frame_rate(5)
  tab.visit(address)
  tab
}

// A page's clock starts from the test's.
pub fn clock_at(moment: Str) -> FakeClock {
  FakeClock { ms: time.parse(moment)?.ms() else panic("{moment} is a time") }
}

pub fn spell(tab: BrowserTab, word: Str) {
  tab.type("Word", word)
  tab.press("enter")
}

pub fn ask_for_hint(tab: BrowserTab) {
  tab.click("Hint")
  wait(100ms)
}

// Presses Hint until the whole word is in the field.
pub fn spell_out_hint(tab: BrowserTab) {
  ask_for_hint(tab)
  while status_line(tab).contains("Ask again") { ask_for_hint(tab) }
}

pub fn whole_hint(tab: BrowserTab) -> Text {
  tab.press_in("Word", "escape")
  spell_out_hint(tab)
  tab.value("Word")
}

pub fn status_line(tab: BrowserTab) -> Text { tab.texts(css("#status")).join("") }

pub fn breath(tab: BrowserTab) -> Text { tab.texts(css(".breath span")).join(" ") }

// The words in the strip under the ice, each with its cost.
pub fn log(tab: BrowserTab) -> List<Text> { tab.texts(css(".log li")) }

// The passage's title, and then its words, whether they're in the strip or on the card.
pub fn crossing(tab: BrowserTab) -> List<Text> { tab.texts(css("hgroup b, .moves li")) }

// Goes to the leg that has this label, and lists its words.
pub fn words_on(tab: BrowserTab, leg: Str) -> List<Text> {
  tab.click(leg)
  tab.texts(css(".moves li")).map(move => "{move.cut(' ').0}")
}

// Where a node of the lattice is on the canvas, worked out without the page's own camera. The page
// nudges each node by up to a fifth of a step.
pub fn pixel_of(tab: BrowserTab, x: F64, y: F64) -> (F64, F64) {
  box = tab.bounding_box(css("canvas"))
  step = min(max(box.width, box.height) / 37.0, min(box.width, box.height) / 19.05)
  (east, south) = ((x - 36.0) * 0.5 * step, (y - 11.0) * 0.866 * step)
  if box.width > box.height {
    (box.width / 2.0 + east, box.height / 2.0 + south)
  } else {
    (box.width / 2.0 + south, box.height / 2.0 - east)
  }
}

pub fn click_node(tab: BrowserTab, x: F64, y: F64) {
  (left, top) = pixel_of(tab, x, y)
  tab.point_at(css("canvas"), left, top)
  tab.pointer_down()
  tab.pointer_up()
}
