// The seven legs of the spring migration, from the Bering Sea to the Canadian Arctic.
import json { Json }
import ./chart
import ./game { Breath, Game, Strength }

// `par` is the most breath that a crossing can take and still earn three stars.
pub table Leg  | title: Str            | lungs: Breath | reach: Size | par: Breath {
  anadyr       | "Gulf of Anadyr"      | 60            | 8           | 70
  st_lawrence  | "St. Lawrence Island" | 60            | 8           | 100
  bering       | "Bering Strait"       | 55            | 7           | 120
  point_hope   | "Point Hope"          | 55            | 7           | 115
  icy_cape     | "Icy Cape"            | 50            | 6           | 120
  point_barrow | "Point Barrow"        | 50            | 6           | 115
  bathurst     | "Cape Bathurst"       | 45            | 6           | 145
}

pub Leg is Json

const anadyr: Str = embed "charts/anadyr.txt"
const st_lawrence: Str = embed "charts/st_lawrence.txt"
const bering: Str = embed "charts/bering.txt"
const point_hope: Str = embed "charts/point_hope.txt"
const icy_cape: Str = embed "charts/icy_cape.txt"
const point_barrow: Str = embed "charts/point_barrow.txt"
const bathurst: Str = embed "charts/bathurst.txt"

table drawing(leg: Leg) -> Str {
  :anadyr       => anadyr
  :st_lawrence  => st_lawrence
  :bering       => bering
  :point_hope   => point_hope
  :icy_cape     => icy_cape
  :point_barrow => point_barrow
  :bathurst     => bathurst
}

pub fn Leg.start(self) -> Game {
  claim chart.parse(drawing(self)) == result.chart and result.sheet == result.chart.sheet
  claim result.strength == Strength { lungs: @lungs, reach: @reach }
  claim result.breath == @lungs and result.spent == 0

  charted = chart.parse(drawing(self)) else panic("every leg starts in open water")
  Game(charted, Strength { lungs: @lungs, reach: @reach })
}

pub fn Leg.number(self) -> Int { Int(self) + 1 }

pub fn Leg.next(self) -> Leg? { Leg.all.get(Int(self) + 1) }
