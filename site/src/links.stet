// Links to a numbered ice, such as /?ice=9.
import router
import ./rules/numbered
import ./voyage

const parameter = "ice"

// The link is read once. After that the address follows the passage, or a reload would go back to
// an ice that the player had left.
pub helper follow() {
  task open_link {
    text = router.query(parameter) else return
    voyage.open_link(numbered.read_number(text))
  }

  task keep_address {
    restart on voyage.passage

    match voyage.passage {
      :ice(number) => router.replace("/?ice={number}")
      :leg(_) => if router.query(parameter) is not none { router.replace("/") }
    }
  }
}
