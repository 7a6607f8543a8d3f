part of logbook

// A replay drops none of the words that can be played in turn.
proof fn replays_in_full(start: Game, saved: [Text], crossing: Crossing) {
  require is_replay(start, saved, crossing)
  require every word in saved { words.from_saved(word) == word }
  require every n in 0..=saved.size { played_out(start, saved[..n]) is not none }
  claim words_of(crossing.moves) == saved

  spec kept = words_of(crossing.moves)
  prove if kept.size < saved.size { played_out(start, saved[..kept.size + 1]) is not none }
}
