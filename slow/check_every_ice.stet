// Follows the hints across all 9,999 numbered ice, which the tests only do for some. Run it after
// any change to the hints, their words or the rules of play. It takes about 15 minutes of one core.
//
//     stet build slow/check_every_ice.stet && tmp/check_every_ice
import parallel
import ../site/src/rules/hints
import ../site/src/rules/numbered { IceNumber }

fn is_sound(number: IceNumber) -> Bool {
  var game = numbered.start(number), count = 0
  while hints.find(game) is some(hint) {
    game = game.after(hint.word) else return false
    count += 1
  }

  game.has_arrived()
    and 3 <= count <= 6
    and game.spent <= numbered.par(number)
    and numbered.par(number) == numbered.par_for(game.spent)
}

fn main() -> u8 {
  numbers = List.filled_by(numbered.last, i => i + 1)
  failed = parallel.filter(numbers, number => not is_sound(number))
  for number in failed {
    Console.print("The hints don't cross Ice {number} as they should.")
  }

  Console.print("{numbered.last - failed.size} of {numbered.last} are sound.")
  if failed.is_empty() { 0 } else { 1 }
}
