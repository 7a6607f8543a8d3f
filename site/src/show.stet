// Times the show that follows each word.
import ./picture/breakup { Breakup }
import ./rules/game { Game }
import ./rules/lattice { Node }

pub var breakup: Breakup? = none
var began = Clock.monotonic()

pub fn age() -> F64 { F64((Clock.monotonic() - @began).ms()) / 1000.0 }

pub fn prefers_stillness() -> Bool { Window.matches_media("(prefers-reduced-motion: reduce)") }

pub action begin(before: Game, after: Game, stops: List<Node>) {
  restart if running

  if prefers_stillness() { return }
  next = Breakup(before, after, stops)
  @breakup = next
  @began = Clock.monotonic()
  await sleep_until(next.ends_at())
  @breakup = none
}

pub fn cancel() {
  begin.stop()
  @breakup = none
}

fn sleep_until(seconds: F64) {
  await sleep(Duration.from_ms(((seconds - age()) * 1000.0).to_int_clamped(0, 60_000)))
}
