// The row that chooses a crossing: a bead for each leg, and then the button for the daily ice.
import widgets/tabs
import ./daily { DailyIce }
import ./rules/legs { Leg }
import ./rules/passages { Passage }
import ./stars { Stars }
import ./voyage

pub view Picker() {
  <nav>
    <tabs.Tabs
      id="legs"
      aria-label="Legs of the migration"
      items={Leg.all.map(leg => Passage.leg(leg))}
      selected={voyage.passage}
      on.select={voyage.go_to(value)}
    >
      view label(passage) {
        if passage is :leg(leg) { <Bead leg={leg}/> }
      }
    </tabs.Tabs>
    <DailyIce/>
  </nav>
}

view Bead(leg: Leg) {
  live stars = voyage.book.stars(:leg(leg))

  <span
    class="stop"
    class.crossed={@stars > 0}
    class.current={voyage.passage == :leg(leg)}
    role="img"
    aria-label="{leg.title}, {@stars.with_noun("star", "stars")}"
    data-tip={leg.title}
  >
    <span class="bead">"{leg.number()}"</span>
    <Stars count={@stars}/>
  </span>
}
