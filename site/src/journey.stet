// The legs of the migration: the row that chooses one, and the card at the end of each.
import icons { Icon }
import widgets/tabs
import ./daily { DailyIce }
import ./rules/legs { Leg }
import ./rules/passages { Passage }
import ./sharing { CopyResult }
import ./show
import ./tools { Moves }
import ./voyage

pub view LegPicker() {
  <nav>
    <tabs.Tabs
      id="legs"
      aria-label="Legs of the migration"
      items={Leg.all.map(leg => Passage.leg(leg))}
      selected={voyage.passage}
      on.select={voyage.go_to(value)}
    >
      view label(passage) {
        if passage is :leg(leg) { <Bead leg={leg}/> }
      }
    </tabs.Tabs>
    <DailyIce/>
  </nav>
}

view Bead(leg: Leg) {
  live stars = voyage.book.stars(:leg(leg))

  <span
    class="stop"
    class.crossed={@stars > 0}
    class.current={voyage.passage == :leg(leg)}
    role="img"
    aria-label="{leg.title}, {@stars.with_noun("star", "stars")}"
    data-tip={leg.title}
  >
    <span class="bead">"{leg.number()}"</span>
    <Stars count={@stars}/>
  </span>
}

view Stars(count: Int) {
  <span class="stars" role="img" aria-label="{count} of 3 stars">
    for star in 1..=3 {
      <span class.earned={star <= count}><Icon name={icons.star}/></span>
    }
  </span>
}

const double_press_seconds = 0.5

// The card's button takes the focus. The key that cracked the last word would press it, if that
// were hit twice or held, before the player had seen their stars.
pub fn ignore_extra_press(event: KeyEvent) {
  presses_buttons = event.key == "Enter" or (event.key == " " and not event.in_text_field)
  is_extra = event.repeat or show.age() <= double_press_seconds
  if voyage.has_just_arrived and presses_buttons and is_extra { event.prevent_default() }
}

pub view Arrival() {
  live passage = voyage.passage
  live spent = voyage.game.spent

  <section class="arrival" aria-labelledby="arrival-title">
    <Stars count={@passage.stars(@spent)}/>
    <h2 id="arrival-title">{headline(@passage)}</h2>
    <p class="score">"{@spent} breath in {voyage.moves.size.with_noun("word", "words")}"</p>
    <Moves moves={voyage.moves}/>
    <p class="goal">
      {verdict(@passage, @spent)}
      if voyage.book.entry(@passage).best is some(best) and best < @spent {
        " Your best is {best}."
      }
    </p>
    if @passage is :leg(leg) { <p class="lore">{lore(leg)}</p> }
    if @passage == :leg(:bathurst) {
      <p class="total">
        "You have {Leg.all.sum(other => voyage.book.stars(:leg(other)))} of the migration's {3 * Leg.all.size} stars."
      </p>
    }
    <div class="choices" class.of-three={@passage is :ice(_)}>
      match @passage {
        :leg(leg) => if leg.next() is some(next) {
          <Onward on.click={voyage.go_to(:leg(next))}>"On to {next.title}"</Onward>
        } else {
          <OnToToday/>
        }
        :ice(number) => <Onward on.click={voyage.go_to_another(number)}>"Another ice"</Onward>
      }
      <button class="ghost" on.click={voyage.start_over(@passage, voyage.played)}>
        "Cross again"
      </button>
      if @passage is :ice(number) {
        <CopyResult key={(number, @spent)} number={number} spent={@spent}/>
      }
    </div>
  </section>
}

view Onward(children: view(), ...button) {
  <button class="primary" autofocus={voyage.has_just_arrived} ...>children()</button>
}

view OnToToday() {
  live days = daily.calendar()

  <Onward on.click={voyage.go_to(:ice(@days.ice))}>"Today: Ice {@days.ice}"</Onward>
}

fn headline(passage: Passage) -> Text {
  if passage == :leg(:bathurst) { return "Summer waters at last" }
  "{passage.title()} is behind them"
}

fn verdict(passage: Passage, spent: Int) -> Text {
  match passage.stars(spent) {
    3 => "That's within the par of {passage.par()}."
    2 => "Cross in {passage.par()} for a third star."
    else => "Cross in {passage.fair()} for a second star."
  }
}

table lore(leg: Leg) -> Str {
  :anadyr       => "A bowhead can break ice more than half a meter thick with the crown of her head."
  :st_lawrence  => "Winter winds blow the ice off this island's coast, and leave open water called a polynya."
  :bering       => "Bowheads sing under the ice all winter, and make up new songs every year."
  :point_hope   => "Most calves are born on the spring migration, and are already four meters long."
  :icy_cape     => "The long cracks that open in spring are called leads, and the whales use them as roads."
  :point_barrow => "The Iñupiat call her aġviq, and have watched her pass this point for over a thousand years."
  :bathurst     => "A bowhead can live for two centuries. This calf may swim here two hundred times."
}
