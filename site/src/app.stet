// A game in which a bowhead whale cracks the sea ice by spelling, so that her calf can breathe.
import widgets/dialog
import widgets/tabs
import widgets/tooltips
import ./arrival { Arrival }
import ./board { Board }
import ./extra_press
import ./links
import ./options { Options }
import ./picker { Picker }
import ./sharing { BrowserCopier, Copier }
import ./show
import ./tools { Moves, Tools }
import ./voyage
import ./word_bar { BreathMeter, WordForm }

with Copier = BrowserCopier {}

view Page() {
  live address = links.follow()
  live shows_card = voyage.game.has_arrived() and show.breakup is none

  // Pressing any button makes a click, whether by mouse, finger or key.
  <div
    class="game dark"
    role="presentation"
    on.keydown={
      extra_press.ignore(event)
      word_bar.catch_typing(event)
    }
    on.click={voyage.dismiss_notices()}
  >
    <header>
      <hgroup>
        <h1>"Cracking Words in the Ice"</h1>
        <p>
          <b>{voyage.passage.title()}</b>
          <span class="tally">"{voyage.game.spent} breath spent, par {voyage.passage.par()}"</span>
        </p>
      </hgroup>
      <Picker/>
      <Options/>
    </header>
    <main>
      <tabs.Panel id="legs" class="board" aria-label={voyage.passage.title()}>
        <Board key={voyage.passage}/>
      </tabs.Panel>
      <div class="log">
        if not @shows_card { <Moves moves={voyage.moves}/> }
      </div>
      if @shows_card { <Arrival/> }
    </main>
    <footer>
      <p id="status" role="status" class="tone-{voyage.status.tone.name}">{voyage.status.text}</p>
      <BreathMeter/>
      <WordForm/>
      <Tools/>
    </footer>
    <dialog.ConfirmDialog/>
    <tooltips.Tooltips/>
  </div>
}
