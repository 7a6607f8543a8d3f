// The button that copies a crossing's result, to send to a friend.
import ./links
import ./rules/numbered { IceNumber }
import ./rules/passages { Passage }

// It isn't given the words, so it can't give one away.
fn summary(number: IceNumber, spent: Int) -> Text {
  passage = Passage.ice(number)
  stars = "★".repeat(passage.stars(spent)) + "☆".repeat(3 - passage.stars(spent))
  "Cracking Words in the Ice, {passage.title()}: {stars} {spent} breath, par {passage.par()}"
}

// The clipboard is behind a port of the page's own, so that a test can have it refuse.
pub port Copier {
  write(text: Str) within 1m -> copied | refused
}

pub data BrowserCopier {}

pub BrowserCopier is Copier {
  fn write(self, text: Str) -> Copier.write {
    if await Clipboard.write(text) { :copied } else { :refused }
  }
}

type Outcome = untried | copied | refused(Text)

pub view CopyResult(number: IceNumber, spent: Int) {
  var outcome = Outcome.untried

  fn copy_result() {
    text = "{summary(number, spent)}\n{links.address_of(number)}"
    @outcome = if await Copier.write(text) is :copied { :copied } else { :refused(text) }
  }

  <button class="ghost" on.click={await copy_result()}>"Copy result"</button>
  <div class="outcome" role="status">
    match @outcome {
      :untried => {}
      :copied => <p class="tone-good">"Copied."</p>
      :refused(text) => {
        <p>"This browser wouldn't copy it. Here it is:"</p>
        <pre>{text}</pre>
      }
    }
  </div>
}
