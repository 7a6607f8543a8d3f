// The card at the end of a crossing.
import ./daily
import ./rules/legs { Leg }
import ./rules/numbered { IceNumber }
import ./rules/passages { Passage }
import ./sharing { CopyResult }
import ./stars { Stars }
import ./tools { Moves }
import ./voyage

// All that differs between a leg's card, the last leg's and a numbered ice's.
data Ending {
  headline: Text,
  lore: Text? = none,
  has_total: Bool = false,
  way_on: WayOn,
  to_copy: IceNumber? = none,
}

type WayOn = next_leg(Leg) | today | another_ice(than: IceNumber)

fn ending_of(passage: Passage) -> Ending {
  headline = "{passage.title()} is behind them"
  match passage {
    :leg(leg) => if leg.next() is some(next) {
      Ending { headline, lore: lore(leg), way_on: :next_leg(next) }
    } else {
      Ending { headline: "Summer waters at last", lore: lore(leg), has_total: true, way_on: :today }
    }
    :ice(number) => Ending { headline, way_on: :another_ice(number), to_copy: number }
  }
}

// One view draws every ending, so that Cross again keeps the focus if another tab changes the card.
pub view Arrival() {
  live passage = voyage.passage
  live spent = voyage.game.spent
  live ending = ending_of(@passage)

  <section class="arrival" aria-labelledby="arrival-title">
    <Stars count={@passage.stars(@spent)}/>
    <h2 id="arrival-title">{@ending.headline}</h2>
    <p class="score">"{@spent} breath in {voyage.moves.size.with_noun("word", "words")}"</p>
    <Moves moves={voyage.moves}/>
    <p class="goal">
      {verdict(@passage, @spent)}
      if voyage.book.entry(@passage).best is some(best) and best < @spent {
        " Your best is {best}."
      }
    </p>
    if @ending.lore is some(text) { <p class="lore">{text}</p> }
    if @ending.has_total { <Total/> }
    <div class="choices" class.of-three={@ending.to_copy is not none}>
      match @ending.way_on {
        :next_leg(leg) => <Onward on.click={voyage.go_to(:leg(leg))}>"On to {leg.title}"</Onward>
        :today => <OnToToday/>
        :another_ice(than) => <Onward on.click={voyage.go_to_another(than)}>"Another ice"</Onward>
      }
      <button class="ghost" on.click={voyage.start_over(@passage, voyage.played)}>
        "Cross again"
      </button>
      if @ending.to_copy is some(number) {
        <CopyResult key={(number, @spent)} number={number} spent={@spent}/>
      }
    </div>
  </section>
}

view Total() {
  live earned = Leg.all.sum(leg => voyage.book.stars(:leg(leg)))

  <p class="total">"You have {@earned} of the migration's {3 * Leg.all.size} stars."</p>
}

view Onward(children: view(), ...button) {
  <button class="primary" autofocus={voyage.has_just_arrived} ...>children()</button>
}

view OnToToday() {
  live days = daily.calendar()

  <Onward on.click={voyage.go_to(:ice(@days.ice))}>"Today: Ice {@days.ice}"</Onward>
}

fn verdict(passage: Passage, spent: Int) -> Text {
  match passage.stars(spent) {
    3 => "That's within the par of {passage.par()}."
    2 => "Cross in {passage.par()} for a third star."
    else => "Cross in {passage.fair()} for a second star."
  }
}

table lore(leg: Leg) -> Str {
  :anadyr       => "A bowhead can break ice more than half a meter thick with the crown of her head."
  :st_lawrence  => "Winter winds blow the ice off this island's coast, and leave open water called a polynya."
  :bering       => "Bowheads sing under the ice all winter, and make up new songs every year."
  :point_hope   => "Most calves are born on the spring migration, and are already four meters long."
  :icy_cape     => "The long cracks that open in spring are called leads, and the whales use them as roads."
  :point_barrow => "The Iñupiat call her aġviq, and have watched her pass this point for over a thousand years."
  :bathurst     => "A bowhead can live for two centuries. This calf may swim here two hundred times."
}
