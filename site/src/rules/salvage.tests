type Junk = text | negative | zero | fraction | huge | truth | mixed_list | deep_list

fn Junk.json(self) -> Text {
  match self {
    :text => `"x"`
    :negative => "-5"
    :zero => "0"
    :fraction => "1.5"
    :huge => "1e400"
    :truth => "true"
    :mixed_list => `["SEA",7]`
    :deep_list => "[".repeat(200) + "]".repeat(200)
  }
}

type Score = Int where it > 0

// A leg's entry as it was saved, and the junk that has since replaced any part of it.
data Mishap { words: List<Text>, best: Score?, on_words: Junk?, on_best: Junk?, on_entry: Junk? }

fn Mishap.json(self) -> Text {
  words = @on_words?.json() else json.encode(@words)
  best = @on_best?.json() else json.encode(@best)
  @on_entry?.json() else "\{\"words\":{words},\"best\":{best}}"
}

fn Mishap.left(self) -> Entry {
  if @on_entry is not none { return Entry {} }
  var entry = Entry {}
  if @on_words is none { entry.words = @words }
  if @on_best is none and @best is some(best) { entry.best = best }
  entry
}

test "any mix of damage loses just the damaged values, and is noticed" (
  leg: Leg,
  on_leg: Junk?,
  mishaps: Map<Leg, Mishap>,
) {
  entries = mishaps.map((name, mishap) => "{json.encode(name)}:{mishap.json()}").join(",")
  text = "\{\"leg\":{on_leg?.json() else json.encode(leg)},\"entries\":\{{entries}}}"
  var left = Logbook { leg: if on_leg is none { leg } else { :anadyr } }
  for name, mishap in mishaps { left.entries[name.name] = mishap.left() }

  expect read_logbook(text) == left
  expect is_damaged(text)
    == (on_leg is not none
      or mishaps.any((_, it) => (it.on_words, it.on_best, it.on_entry) != (none, none, none)))

  // What the page saves next is whole again.
  expect read_logbook(json.encode(left)) == left and not is_damaged(json.encode(left))
}

test "text that isn't a JSON object can't be read at all" {
  text = each("", "7", "null", "[]", "not a logbook", `{"leg":"bering","entries":{`)
  expect read_logbook(text) is none and is_damaged(text)
}

test "a value that's left out isn't damage, and nor is one that this page doesn't know" {
  expect not is_damaged(
    each(
      "\{}",
      `{"entries":null,"tide":3}`,
      `{"entries":{"anadyr":{},"atlantis":{"words":null,"best":47.0}}}`,
    )
  )
}

test "a repeated name takes its last value, and loses nothing else" {
  text = `{"leg":"bering","entries":{"bering":{"words":["SLUSH"],"best":9,"best":98}}}`
  expect read_logbook(text)?.entry(:leg(:bering)) == Entry { words: ["SLUSH"], best: 98 }
  expect is_damaged(text)
}

test "a damaged choice of ice falls back to the first leg, and loses nothing else" {
  var book = Logbook { leg: :bering }
  book.choose(:ice(426))
  book.entries["ice_426"] = Entry { words: ["SEA"], best: 90 }
  text = json.encode(book)
  expect read_logbook(text) == book and not is_damaged(text)

  junk = each(Junk.all.map(junk => junk.json()) + ["10000"])
  damaged = text.replace(`"ice":426`, `"ice":` + junk)
  expect read_logbook(damaged) == Logbook { entries: book.entries } and is_damaged(damaged)
}
