import widgets/dialog
import ./board { Board }
import ./tools { Moves, Tools }
import ./voyage
import ./word_bar { BreathMeter, WordForm }

view Page() {
  <div class="game dark">
    <header><h1>"Cracking Words in the Ice"</h1></header>
    <main>
      <Board/>
      <div class="log"><Moves moves={voyage.moves}/></div>
    </main>
    <footer>
      <p id="status" role="status" class="tone-{voyage.status.tone.name}">{voyage.status.text}</p>
      <BreathMeter/>
      <WordForm/>
      <Tools/>
    </footer>
    <dialog.ConfirmDialog/>
  </div>
}
