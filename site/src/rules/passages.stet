// A passage is anything that can be crossed: a leg of the migration, or a numbered ice.
import ./game { Game }
import ./legs { Leg }
import ./numbered { IceNumber }

pub type Passage = leg(Leg) | ice(IceNumber)

// What its progress is saved under.
pub fn Passage.key(self) -> Text {
  match self {
    :leg(leg) => leg.name
    :ice(number) => "ice_{number}"
  }
}

pub fn Passage.title(self) -> Text {
  match self {
    :leg(leg) => leg.title
    :ice(number) => "Ice {number}"
  }
}

pub fn Passage.start(self) -> Game {
  claim result.spent == 0

  match self {
    :leg(leg) => leg.start()
    :ice(number) => numbered.start(number)
  }
}

// The most breath that earns three stars.
pub fn Passage.par(self) -> Int {
  match self {
    :leg(leg) => leg.par
    :ice(number) => numbered.par(number)
  }
}

// The most breath that earns two stars.
pub fn Passage.fair(self) -> Int { @par() * 3 / 2 }

pub fn Passage.stars(self, spent: Int) -> Int {
  claim 1 <= result <= 3
  claim (result == 3) == (spent <= @par())
  claim (result >= 2) == (2 * spent <= 3 * @par())

  if spent <= @par() { 3 } else if spent <= @fair() { 2 } else { 1 }
}
