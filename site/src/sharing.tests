import test_tabs { css, wait }
import ./helpers { open_game }

test summary {
  9, 105   => "Cracking Words in the Ice, Ice 9: ★★★ 105 breath, par 105"
  9, 131   => "Cracking Words in the Ice, Ice 9: ★★☆ 131 breath, par 105"
  426, 151 => "Cracking Words in the Ice, Ice 426: ★☆☆ 151 breath, par 100"
}

// The best is better than the crossing on the card.
const crossed = `{"ice":9,"entries":{"ice_9":{"words":["PIANO","CHORD","ACE"],"best":70},"ice_5":{"words":["SHIFT","NIGHT","GRANT"]}}}`
const first_line = "Cracking Words in the Ice, Ice 9: ★★★ 86 breath, par 105"

test "Copy result copies the card's figures, and a link that opens its ice" with test_tabs {
  tab = open_game(saved: crossed)
  expect not tab.is_visible("Copied.")
  tab.click("Copy result")
  wait(200ms)
  lines = (tab.copied() else "").lines().map(line => "{line}")
  expect tab.is_visible("Copied.") and lines.size == 2 and lines[0] == first_line
  expect lines[1].starts_with("http") and lines[1].ends_with("/?ice=9")

  friend = open_game(address: "/" + lines[1].split('/').list()[3..].join("/"), browser: "friend")
  expect friend.texts(css("hgroup b")) == ["Ice 9"]
}

test "the next card doesn't say that it was copied" with test_tabs {
  tab = open_game(saved: crossed)
  tab.click("Copy result")
  wait(200ms)
  expect tab.is_visible("Copied.")
  tab.store(:local, "logbook", crossed.replace(`"ice":9`, `"ice":5`))
  expect tab.is_visible("Ice 5 is behind them") and not tab.is_visible("Copied.")
}

data Refusing {}

Refusing is Copier {
  fn write(self, _text: Str) -> Copier.write { :refused }
}

test "if the browser refuses, the card shows the text" with test_tabs, Copier = Refusing {} {
  set_time_limit(120s)
  (width, height) = each((320, 568), (568, 320), (667, 375), (844, 390))
  tab = open_game(saved: crossed, window: (width, height))
  tab.click("Copy result")
  wait(200ms)
  expect not tab.is_visible("Copied.") and tab.texts(css("pre"))[0].starts_with(first_line)
  expect tab.texts(css("pre"))[0].ends_with("/?ice=9")

  // The text and the buttons can all be seen, and don't cover the stars.
  card = tab.bounding_box(css(".arrival"))
  stars = tab.bounding_box(css(".arrival .stars"))
  expect card.y <= stars.y and not tab.overflows_horizontally(css(".arrival"))
  for box in tab.bounding_boxes(css(".arrival :is(button, pre)")) {
    expect stars.y + stars.height <= box.y and box.y + box.height <= card.y + card.height
  }
}
