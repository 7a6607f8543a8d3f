// Times the show that follows each word, and its sounds.
import ./picture/breakup { Breakup }
import ./rules/game { Game }
import ./rules/lattice { Node }
import ./sound

pub var breakup: Breakup? = none
var began = Clock.monotonic()

pub fn age() -> F64 { F64((Clock.monotonic() - @began).ms()) / 1000.0 }

pub fn prefers_stillness() -> Bool { Window.matches_media("(prefers-reduced-motion: reduce)") }

pub action begin(before: Game, after: Game, stops: List<Node>) {
  restart if running

  next = Breakup(before, after, stops)
  @breakup = if prefers_stillness() { none } else { next }
  @began = Clock.monotonic()
  sound.dive()
  await sleep_until(next.cracks_at())
  sound.crack(next.time_to_crack())
  await sleep_until(next.parts_at())
  if not next.floes.is_empty() { sound.rumble() }
  await sleep_until(next.surfaces_at())
  if after.place > before.place { sound.blow() }
  if after.has_arrived() { sound.song() }
  await sleep_until(next.ends_at())
  @breakup = none
}

pub fn cancel() {
  begin.stop()
  @breakup = none
}

fn sleep_until(seconds: F64) {
  await sleep(Duration.from_ms(((seconds - age()) * 1000.0).to_int_clamped(0, 60_000)))
}
