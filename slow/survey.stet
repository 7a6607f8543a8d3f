// Printed site/src/rules/survey.txt, by choosing each number's first draft that's fit to play.
//
// That file must never change, so this is only a record of how it was made. It takes about half an
// hour of one core's time.
import parallel
import ../site/src/rules/chart { Chart }
import ../site/src/rules/drafts
import ../site/src/rules/game { Game, Strength }
import ../site/src/rules/trials

data Choice { draft: Int, breath: Int }

// The breath that the hints take, if they get across in three to six words.
fn hinted_breath(charted: Chart) -> Int? {
  crossing = trials.as_surveyed(Game(charted, Strength { lungs: 55, reach: 7 }))
  is_fit = crossing.game.has_arrived() and 3 <= crossing.moves.size <= 6
  if is_fit { crossing.game.spent } else { none }
}

fn first_fit(number: Int, from: Int) -> Choice {
  for draft in from..100 {
    charted = drafts.draw(number, draft)
    if charted.spots.size >= 22 and hinted_breath(charted) is some(breath) {
      return Choice { draft, breath }
    }
  }

  panic("none of the drafts of Ice {number} is fit")
}

// The coast, the route and the letters, which no two numbers may share.
fn features(charted: Chart) -> List<Text> {
  [
    charted.sheet.ground.map(ground => if ground == :land { "#" } else { "." }).join(""),
    charted.route.map(node => "{node.x},{node.y}").join(" "),
    charted.spots.map(spot => spot.letter).sorted().utf8_lossy(),
  ]
}

fn main() {
  var taken = Set<Text>(), entries = List<Text>()
  for i, first in parallel.filled_by(9999, i => first_fit(i + 1, from: 0)) {
    number = i + 1
    var choice = first
    while features(drafts.draw(number, choice.draft)).any(feature => taken.has(feature)) {
      choice = first_fit(number, from: choice.draft + 1)
    }

    for feature in features(drafts.draw(number, choice.draft)) { taken.add(feature) }
    entries.push("{choice.draft.zero_pad(2)}:{choice.breath.zero_pad(3)}")
  }

  for line in entries.chunks(10) { Console.print(line.join(" ")) }
}
