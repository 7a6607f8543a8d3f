// The numbered ice, from Ice 1 to Ice 9999.
import ./chart { Chart }
import ./drafts
import ./game { Game, Strength }

pub const last = 9999

pub type IceNumber = Int where 1 <= it <= last

const space = ascii_set(" ")

// The number that's been typed, or is in a link.
pub fn read_number(text: Str) -> IceNumber? {
  claim if result is some(number) { text.trim_chars(space).parse_digits(10) == number }

  IceNumber.of(try text.trim_chars(space).parse_digits(10))
}

// Every number can be chosen, and opens by its own link.
pub proof fn reads_back(number: IceNumber) { claim read_number("{number}") == number }

// An entry such as "02:104" for each number, ten to a line. It says which draft is that number's
// chart, and how much breath the hints took to cross it when it was made. Finding those out takes
// too long to do as the page runs, and the answers mustn't change even if the hints do.
const survey: Str = embed "survey.txt"
const entry_size = 7

fn surveyed(number: IceNumber, from: Size, to: Size) -> Size {
  entry = survey.bytes[entry_size * (number - 1)..]
  Size(entry[from..to].parse_digits(10) else panic("every number has been surveyed"))
}

pub fn chart_of(number: IceNumber) -> Chart { drafts.draw(number, surveyed(number, 0, 2)) }

pub fn start(number: IceNumber) -> Game {
  claim result.chart == chart_of(number) and result.sheet == result.chart.sheet
  claim result.strength.lungs == 55 and result.strength.reach == 7
  claim result.breath == 55 and result.spent == 0

  Game(chart_of(number), Strength { lungs: 55, reach: 7 })
}

pub fn par(number: IceNumber) -> Int { par_for(surveyed(number, 3, 6)) }

// The hints' breath, plus a fifth, rounded up to a multiple of 5.
pub fn par_for(hinted: Size) -> Int {
  claim result % 5 == 0 and 5 * (result - 5) < 6 * hinted <= 5 * result

  // The crossing that par was set by gets three stars.
  claim hinted <= result

  5 * (6 * hinted).ceil_div(25)
}
