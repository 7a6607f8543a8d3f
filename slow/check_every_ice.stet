// Follows the hints across all 9,999 numbered ice, which the tests only do for some. Run it after
// any change to the hints, their words or the rules of play. It takes 40 minutes of one core.
//
//     stet build slow/check_every_ice.stet && tmp/check_every_ice
import parallel
import ../site/src/rules/detours
import ../site/src/rules/logbook { Crossing }
import ../site/src/rules/numbered { IceNumber }
import ../site/src/rules/passages { Passage }
import ../site/src/rules/trials

// A number is rerouted if the hints that set its par had a grim word, which today's go round.
data Finding { number: IceNumber, is_rerouted: Bool, fault: Text? }

fn examine(number: IceNumber) -> Finding {
  surveyed = trials.as_surveyed(numbered.start(number))
  Finding { number, is_rerouted: trials.has_grim_word(surveyed), fault: fault_of(number, surveyed) }
}

fn fault_of(number: IceNumber, surveyed: Crossing) -> Text? {
  if not (surveyed.game.has_arrived() and 3 <= surveyed.moves.size <= 6) {
    return "the survey's hints don't cross it in three to six words"
  }

  if numbered.par(number) != numbered.par_for(surveyed.game.spent) {
    return "its par doesn't follow from the survey's hints"
  }

  ice = Passage.ice(number)
  hinted = trials.by_hints(ice)
  if not trials.is_within_par(ice, hinted) { return "the hints don't cross it within par" }
  if not trials.has_grim_word(surveyed) and hinted.moves != surveyed.moves {
    return "its hints aren't the survey's, though those had no grim word"
  }

  if not detours.across(ice).is_empty() and trials.is_within_par(ice, trials.by_best_words(ice)) {
    return "it has a detour, though the best words cross it within par"
  }

  none
}

fn main() -> u8 {
  findings = parallel.filled_by(numbered.last, i => examine(i + 1))
  rerouted = findings.filter(finding => finding.is_rerouted).map(finding => "{finding.number}")
  Console.print("These {rerouted.size} had a grim word in the survey: {rerouted.join(" ")}")
  for finding in findings {
    if finding.fault is some(fault) { Console.print("Ice {finding.number}: {fault}.") }
  }

  sound = findings.count(finding => finding.fault is none)
  Console.print("{sound} of {numbered.last} are sound.")
  if sound == numbered.last { 0 } else { 1 }
}
