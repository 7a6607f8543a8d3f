fn typing(game: Game, word: Str) -> Text { on_typing(game, word, game.plan(word)).text }

fn cracking(game: Game, word: Str) -> Text {
  var after = copy game
  after.play(word)
  on_cracking(game, after).text
}

// On the first chart, TENT rings some ice that's beyond the calf's reach.
test "the advice tells a bare crack, a useless pool and a crossing apart" {
  var game = Leg.anadyr.start()
  expect typing(game, "SEA")
    == "SEA takes 12 breath. It cuts nothing loose yet, but its crack will stay."
  expect cracking(game, "SEA")
    == "The shore still holds that ice. Another word could close the ring."
  expect typing(game, "TENT")
    == "TENT takes 17 breath. Ice comes loose, but no gold dot is cleared."
  expect cracking(game, "TENT")
    == "The ice drifts off, but the calf needs a gold dot in open water."
  game.play("SEAS")
  expect typing(game, "REASON") == "REASON takes 30 breath, and gets them across."
  expect cracking(game, "REASON") == "They're across, in open water."
}
