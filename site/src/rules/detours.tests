import ./hints { Hint }
import ./logbook
import ./numbered
import ./trials

fn detoured() -> List<Passage> {
  List.filled_by(numbered.last, i => Passage.ice(i + 1)).filter(ice => not across(ice).is_empty())
}

expect detoured().size == 41 and list.lines().size == 41

fn hint_after(passage: Passage, played: [Text]) -> Hint? {
  hints.for_player(passage, logbook.replay(passage, played))
}

test "the hints cross within par, in everyday words, on every number that has a detour" {
  set_time_limit(120s)
  for passage in detoured() {
    crossing = trials.by_hints(passage)
    expect (passage, trials.is_within_par(passage, crossing)) == (passage, true)
    played = crossing.moves.map(move => move.word)
    expect played == across(passage) and played.all(word => hints.is_everyday(word))
  }
}

test "a number has a detour only where the best words don't cross within par" {
  set_time_limit(120s)
  expect detoured().filter(ice => trials.is_within_par(ice, trials.by_best_words(ice))) == []
}

test "a hint that gains no dots lets the next one take the whales further than it would have" {
  set_time_limit(120s)
  var openers = 0
  for passage in detoured() {
    detour = across(passage)
    for i, word in detour {
      if hint_after(passage, detour[..i])?.dots != 0 { continue }
      with_it = logbook.replay(passage, detour[..i + 2]).game
      without_it = logbook.replay(passage, detour[..i] + [detour[i + 1]]).game
      expect (passage, word, with_it.place > without_it.place) == (passage, word, true)
      openers += 1
    }
  }

  expect openers > 0
}

test "wherever a player leaves a detour, the hint is the best word again" {
  set_time_limit(120s)
  played = each("ALOES", "GASP", "STAGE PLOT", "ALOES GASP", "GASP STAGE")
    .words()
    .list()
    .map(word => "{word}")
  crossing = logbook.replay(:ice(80), played)
  expect crossing.moves.size == played.size
  expect hints.for_player(:ice(80), crossing) == hints.best_word(crossing.game)
}

test "a saved word that's dropped doesn't take the player off a detour" {
  expect hint_after(:ice(708), ["noon", "QQQ"])?.word == "LABOR"
}
