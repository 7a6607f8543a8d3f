// How to play.
import widgets/dialog
import ./rules/numbered
import ./rules/words

pub view Help(on.close) {
  <dialog.Dialog class="help" aria-labelledby="help-title" on.close={on.close()}>
    // The focus would otherwise go to the button, and scroll a small screen to the end.
    <h2 id="help-title" tabindex="-1" autofocus>"How to play"</h2>
    <p>"A bowhead whale can break ice with her head. This one does it by spelling."</p>
    <ol>
      <li>
        <Sketch>
          <path class="crack" d="M 30 24 L 52 30 L 66 26 L 96 44 L 72 54 L 60 66 L 38 68"/>
        </Sketch>
        <h3>"Spell a crack"</h3>
        <p>
          "A word of {words.shortest} to {words.longest} letters cracks the ice from each letter to the next. "
          "If a letter is there more than once, she takes the cheapest way for the whole word."
        </p>
      </li>
      <li>
        <Sketch>
          <path class="pool" d={ring}/>
          <path class="slab" d={ring} transform="translate(8 12) rotate(-6) scale(0.78)"/>
        </Sketch>
        <h3>"Cut a slab loose"</h3>
        <p>
          "Ice drifts away once nothing holds it to land. Ring it with cracks, or with cracks and open water. "
          "Old cracks stay, and cost nothing to use again."
        </p>
      </li>
      <li>
        <Sketch>
          <path class="pool" d={ring}/>
          for x in [8, 20, 112] { <circle class="dot" cx={x} cy="46" r="3.5"/> }
          <ellipse class="calf" cx="60" cy="46" rx="12" ry="5.5"/>
          <path class="calf" d="M 52 46 L 40 40 L 43 46 L 40 52 Z"/>
        </Sketch>
        <h3>"Let the calf breathe"</h3>
        <p>
          "She can swim as far as the gold dots. Get open water all round one, and the whales move up to it. "
          "Only then does her mother get her breath back."
        </p>
      </li>
    </ol>
    <p>
      "Get them across on as little breath as you can. Trying a word is free until you crack it."
    </p>
    <h3>"Daily ice"</h3>
    <p>
      "There's fresh ice every day, and it's the same for everyone. Press Daily ice for today's, or for any number from 1 to {numbered.last}. "
      "Your streak counts the numbers that you've crossed in a row, back from today's or yesterday's, so you can catch up on one that you missed. "
      "Once you're across, Copy result lets you compare with friends, and gives no word away."
    </p>
    <button class="primary" on.click={on.close()}>"Back to the ice"</button>
  </dialog.Dialog>
}

const ring = "M 30 24 L 52 30 L 66 26 L 96 44 L 72 54 L 60 66 L 38 68 L 30 52 L 35 40 Z"

// A patch of ice with three weak spots on it.
view Sketch(children: view()) {
  <svg viewBox="0 0 124 90" aria-hidden="true">
    children()
    for (letter, x, y) in [("S", 30, 24), ("E", 96, 44), ("A", 38, 68)] key letter {
      <circle class="spot" cx={x} cy={y} r="8.5"/>
      <text x={x} y={y + 4}>{letter}</text>
    }
  </svg>
}
