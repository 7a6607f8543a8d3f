import clock { FakeClock }
import test_tabs { BrowserTab, css, open_blank_tab }
import time

// A low frame rate keeps the tests quick.
pub fn open_game(saved: Str? = none, address: Str = "/") -> BrowserTab {
  tab = open_blank_tab()
  if saved is not none { tab.store(:local, "logbook", saved) }
  tab.set_frame_rate(5)
  tab.visit(address)
  tab
}

// A page's clock starts from the test's.
pub fn clock_at(moment: Str) -> FakeClock {
  FakeClock { ms: time.parse(moment)?.ms() else panic("{moment} is a time") }
}

pub fn spell(tab: BrowserTab, word: Str) {
  tab.type("Word", word)
  tab.press("enter")
}

pub fn status_line(tab: BrowserTab) -> Text { tab.texts(css("#status")).join("") }

pub fn breath(tab: BrowserTab) -> Text { tab.texts(css(".breath span")).join(" ") }

// Where a node of the lattice is on the canvas, worked out without the page's own camera. The page
// nudges each node by up to a fifth of a step.
pub fn pixel_of(tab: BrowserTab, x: F64, y: F64) -> (F64, F64) {
  box = tab.bounding_box(css("canvas"))
  step = min(max(box.width, box.height) / 37.0, min(box.width, box.height) / 19.05)
  (east, south) = ((x - 36.0) * 0.5 * step, (y - 11.0) * 0.866 * step)
  if box.width > box.height {
    (box.width / 2.0 + east, box.height / 2.0 + south)
  } else {
    (box.width / 2.0 + south, box.height / 2.0 - east)
  }
}

pub fn click_node(tab: BrowserTab, x: F64, y: F64) {
  (left, top) = pixel_of(tab, x, y)
  tab.point_at(css("canvas"), left, top)
  tab.pointer_down()
  tab.pointer_up()
}
