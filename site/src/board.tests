import json
import test_tabs { BoundingBox, css }
import ./helpers { click_node, log, open_game, pixel_of, spell, status_line }
import ./rules/logbook { Logbook }

with test_tabs

const seas = [(22.0, 8.0), (31.0, 11.0), (23.0, 15.0), (22.0, 8.0)]

test "clicking the spots spells a word, and bare ice adds nothing" {
  tab = open_game()
  click_node(tab, 36.0, 12.0)
  for (x, y) in seas { click_node(tab, x, y) }
  expect tab.value("Word") == "SEAS"
  tab.press("enter")
  expect log(tab) == ["SEAS 19"]
}

test "a letter that has drifted off can't be clicked or spelled" {
  tab = open_game()
  click_node(tab, 14.0, 14.0)
  expect tab.value("Word") == "C"
  spell(tab, "clamp")
  click_node(tab, 14.0, 14.0)
  expect tab.value("Word") == ""
  tab.type("Word", "cat")
  expect status_line(tab) == "There's no C on the ice."
}

test "a phone turns the chart, and its spots can be tapped without raising the keyboard" {
  tab = open_game(window: (390, 760), has_touch: true)
  tab.focus("Crack")
  for (x, y) in seas {
    (left, top) = pixel_of(tab, x, y)
    tab.finger_down(css("canvas"), left, top)
    tab.finger_up()
  }

  expect status_line(tab) == "SEAS takes 19 breath, and moves them 8 dots on."
  expect not tab.is_focused("Word") and not tab.overflows_horizontally(css("html"))
}

test "typing goes to the field after a button has taken the focus" {
  tab = open_game()
  tab.click("Bering Strait, 0 stars")
  for key in ["backspace", "7", "s", "e", "a"] { tab.press(key) }
  expect tab.value("Word") == "7sea" and tab.is_focused("Word")
}

test "a screen reader gets the letters that are left, from west to east" {
  tab = open_game()
  intro = "The sea ice. Its weak spots, from the start of the route to the end, are"
  rest = "M, O, L, S, A, P, T, E, H, I, W, T, S, A, O, N, E, E, R, D."
  expect tab.name_of(css("canvas")) == "{intro} C, {rest}"
  spell(tab, "clamp")
  expect tab.name_of(css("canvas")) == "{intro} {rest}"
}

test "a browser's shortcut spells nothing" {
  tab = open_game()
  tab.focus("Crack")
  tab.press(each("ctrl+c", "alt+c", "meta+c"))
  expect tab.value("Word") == ""
}

test "the list of words doesn't hide a letter by the south shore" {
  tab = open_game(window: (800, 600))
  tab.click("St. Lawrence Island, 0 stars")
  for word in ["boat", "smell"] { spell(tab, word) }
  canvas = tab.bounding_box(css("canvas"))
  (left, top) = pixel_of(tab, 12.0, 20.0)
  letter = BoundingBox {
    x: canvas.x + left - 12.0,
    y: canvas.y + top - 12.0,
    width: 24.0,
    height: 24.0,
  }

  expect not tab.bounding_boxes(css(".log li")).any(word => word.overlaps(letter))
}

const long_crossing = """
  ADD ALL BAD BAG BAR BEE FOR FREE LOAF LOOM LOOP MALL MASS MATE MILL MISS NOON ODOR PACE PALE
  PALM PEAK PEST RAGE RAID RAIN RANK REAL REEF RICE RING RIOT ROOM RULE RUST SAIL SAKE SAME SAND
  """

test "nothing lies over the ice during a crossing, however long that is, in any window" {
  set_time_limit(120s)
  played = long_crossing.words().list().map(word => "{word}")[..each(1, 39)]
  var book = Logbook { leg: :bathurst }
  expect book.record(:leg(:bathurst), [], played)
  tab = open_game()
  tab.store(:local, "logbook", json.encode(book))
  expect log(tab).size == played.size
  for (width, height) in [(1920, 1080), (1366, 650), (800, 600), (667, 375), (390, 760)] {
    tab.resize(width, height)
    canvas = tab.bounding_box(css("canvas"))
    others = tab.bounding_boxes(css(".game > :not(main), main > :not(.board)"))
    expect not others.any(other => other.overlaps(canvas))
    expect canvas.height > F64(height) / 2.0
  }
}
