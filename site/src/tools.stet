// The buttons beside the field, and the list of words that have been cracked.
import icons { Icon }
import widgets/dialog
import ./rules/logbook { Move }
import ./voyage
import ./word_bar

pub view Tools() {
  <div class="tools">
    <button
      class="ghost"
      disabled={voyage.game.has_arrived()}
      aria-busy={voyage.give_clue.running}
      on.click={
        voyage.give_clue()
        word_bar.focus_after_click(event)
      }
    >
      <Icon name={icons.lightbulb}/><span>"Hint"</span>
    </button>
    <button
      class="ghost"
      disabled={voyage.moves.is_empty()}
      on.click={
        voyage.undo()
        word_bar.focus_after_click(event)
      }
    >
      <Icon name={icons.undo_2}/><span>"Undo"</span>
    </button>
    <button
      class="ghost"
      disabled={voyage.moves.is_empty()}
      on.click={
        await ask_to_start_over()
        word_bar.focus_after_click(event)
      }
    >
      <Icon name={icons.snowflake}/><span>"Start over"</span>
    </button>
  </div>
}

fn ask_to_start_over() {
  // Another tab may go to a different passage, or play on, while the question is open.
  passage = voyage.passage
  seen = voyage.played
  detail = "Its ice freezes back, and your best score is kept."
  question = if passage is :leg(_) {
    "Start this leg over?"
  } else {
    "Start {passage.title()} over?"
  }

  if await dialog.confirm(question, detail: detail, accept: "Refreeze") {
    voyage.start_over(passage, seen)
  }
}

pub view Moves(moves: [Move]) {
  <ol class="moves" aria-label="Words cracked">
    for i, move in moves key i { <li>"{move.word} " <small>"{move.cost}"</small></li> }
  </ol>
}
