// Links to a numbered ice, such as /?ice=9.
import browser
import router
import ./rules/numbered { IceNumber }
import ./voyage

fn path_of(number: IceNumber) -> Href { "/?ice={number}" }

pub fn address_of(number: IceNumber) -> Text { "{window.origin}{path_of(number)}" }

// The link is read once. After that the address follows the passage, or a reload would go back to
// an ice that the player had left.
pub helper follow() {
  task open_link {
    text = router.query("ice") else return
    voyage.open_link(numbered.read_number(text))
  }

  task keep_address {
    restart on voyage.passage

    match voyage.passage {
      :ice(number) => router.replace(path_of(number))
      :leg(_) => if router.query("ice") is not none { router.replace("/") }
    }
  }
}
