// One crossing of a chart, word by word.
import ./chart { Chart }
import ./ice { Sheet }
import ./lattice { Node, seam_count }
import ./migration { is_safe }
import ./spelling { Spot }
import ./words

pub type Breath = Int where 1 <= it <= 999

// What the whales can manage. `lungs` is the mother's full breath, and `reach` is how many steps
// the calf can swim under ice.
pub data Strength { lungs: Breath, reach: Size }

pub type Refusal = arrived | missing_letter | too_short | not_a_word | nothing_new | out_of_breath

// What some letters would do: where they'd crack, at what cost, and how that would leave the ice
// and the whales.
pub data Plan { stops: List<Node>, cost: Size, sheet: Sheet, place: Size }

pub type Game {
  pub readonly chart: Chart,
  pub readonly strength: Strength,
  pub readonly sheet: Sheet,
  // Where the whales are, as a position in the chart's route.
  pub readonly place: Size,
  pub readonly breath: Int,
  pub readonly spent: Int,
}
  // The calf is always in open water, and has never been further from air than she can swim.
  claim @sheet.is_clear_at(@chart.route[0])
  claim is_safe(@sheet, @chart.route, @strength.reach, @place)
  // The whales never wait where they could go on.
  claim every further in @place + 1..@chart.route.size {
    not is_safe(@sheet, @chart.route, @strength.reach, further)
  }
  // The mother never spends breath that she doesn't have.
  claim 0 <= @breath <= @strength.lungs
  // Whatever is gone from her lungs is counted in the score.
  claim @spent >= @strength.lungs - @breath

pub fn Game.new(chart: Chart, strength: Strength) -> Game {
  claim never panics
  claim result.chart == chart and result.strength == strength and result.sheet == chart.sheet
  claim result.breath == strength.lungs and result.spent == 0

  place = migration.furthest(chart.sheet, chart.route, strength.reach)
  Game { chart, strength, sheet: chart.sheet, place, breath: strength.lungs, spent: 0 }
}

pub fn Game.has_arrived(self) -> Bool {
  claim result == is_safe(@sheet, @chart.route, @strength.reach, @chart.route.size - 1)

  @place == @chart.route.size - 1
}

// The weak spots that haven't drifted away.
pub fn Game.spots(self) -> List<Spot> {
  claim every spot: Spot {
    result.has(spot) == (@chart.spots.has(spot) and @sheet.has_ice_at(spot.node))
  }

  @chart.spots.filter(spot => @sheet.has_ice_at(spot.node))
}

// Works out what these letters would do, whether or not they make a word. It gives none if one of
// them isn't on the ice.
pub fn Game.plan(self, word: Str) -> Plan? {
  // The page plans whatever is typed. The search recurses once for each letter.
  claim never panics except ["deep recursion"]

  // A tie is settled from where the whales are now.
  spec whales = @chart.route[@place]
  claim (result is none) == (spelling.cheapest_stops(@sheet, @chart.spots, word, whales) is none)
  claim if result is some(plan) {
    spelling.cheapest_stops(@sheet, @chart.spots, word, whales) == plan.stops
      and plan.cost == spelling.cost(@sheet, plan.stops)
      and ice.has_drifted(@sheet.ground, plan.sheet.cracked, plan.sheet.ground)
      and every seam in 0..seam_count {
        plan.sheet.cracked[seam]
          == (@sheet.cracked[seam] or spelling.fresh_seams(@sheet, plan.stops).has(seam))
      }
  }

  // Nobody is charged for this crack again.
  claim if result is some(plan) { spelling.fresh_seams(plan.sheet, plan.stops).is_empty() }

  claim if result is some(plan) {
    plan.place >= @place
      and is_safe(plan.sheet, @chart.route, @strength.reach, plan.place)
      and every further in plan.place + 1..@chart.route.size {
        not is_safe(plan.sheet, @chart.route, @strength.reach, further)
      }
  }

  stops = try spelling.cheapest_stops(@sheet, @chart.spots, word, @chart.route[@place])
  seams = spelling.fresh_seams(@sheet, stops)
  var sheet = @sheet
  sheet.crack(seams)

  // Water never freezes, so the way that the calf came is still open.
  prove every node in @chart.route {
    if @sheet.is_clear_at(node) { sheet.is_clear_at(node) }
  }

  prove is_safe(sheet, @chart.route, @strength.reach, @place)
  place = migration.furthest(sheet, @chart.route, @strength.reach)
  Plan { stops, cost: seams.size, sheet, place }
}

// Why this word can't be played, given its plan, or none if it can.
pub fn Game.refusal(self, word: Str, plan: Plan?) -> Refusal? {
  // The page asks this before it offers a word, and the reason that it gives is a true one.
  spec takes = plan?.cost else 0
  claim match result {
    none => not @has_arrived() and word.size >= 3 and words.is_word(word) and 0 < takes <= @breath
    some(:arrived) => @has_arrived()
    some(:missing_letter) => plan is none
    some(:too_short) => word.size < 3
    some(:not_a_word) => not words.is_word(word)
    some(:nothing_new) => plan is not none and takes == 0
    some(:out_of_breath) => takes > @breath
  }

  if @has_arrived() { return :arrived }
  cost = plan?.cost else return :missing_letter
  if word.size < words.shortest { return :too_short }
  if not words.is_word(word) { return :not_a_word }
  if cost == 0 { return :nothing_new }
  if cost > @breath { return :out_of_breath }
  none
}

// Cracks a word. If that lets the whales move on, they surface, and the mother fills her lungs.
pub fn Game.play(edit self, word: Str) {
  spec before = old self
  claim succeeds
    == (not before.has_arrived()
      and word.size >= 3
      and words.is_word(word)
      and before.plan(word) is some(plan)
      and 0 < plan.cost <= before.breath)
  claim if fails { identical(self, before) }

  // A word does just what its preview showed.
  claim if succeeds {
    before.plan(word) is some(plan)
      and @sheet == plan.sheet
      and @place == plan.place
      and @spent == before.spent + plan.cost
      and @breath == if @place > before.place { @strength.lungs } else { before.breath - plan.cost }
  }

  claim @chart == before.chart and @strength == before.strength

  planned = @plan(word)
  if @refusal(word, planned) is some(refusal) { fail refusal }
  plan = planned else panic("a word with no plan is refused")
  @breath = if plan.place > @place { @strength.lungs } else { @breath - plan.cost }
  @spent += plan.cost
  @place = plan.place
  @sheet = plan.sheet
}

// The game as this word would leave it, or none if the word is refused. A claim can't call `play`,
// which edits its game, so it calls this.
pub fn Game.after(self, word: Str) -> Game? {
  var next = copy self
  next.play(word) catch _ { return none }
  next
}
