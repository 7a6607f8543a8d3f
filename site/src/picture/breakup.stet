// The show that a word puts on. The mother dives to its first letter and runs its crack, the slabs
// come loose, and the whales swim on. The game has already moved, so nothing waits for this.
import ../rules/game { Game }
import ../rules/lattice { Node }
import ../rules/spelling
import ./brush { Brush }
import ./floe { Floe }
import ./paths
import ./pod { Course }
import ./shapes
import ./terrain
import ./vector { Vector, along, noise, scatter }

const seconds_to_dive = 0.5
const seconds_before_swimming = 0.9

pub type Breakup {
  pub readonly before: Game,
  crack: List<Vector>,
  pub readonly floes: List<Floe>,
  dots_to_swim: F64,
}

pub fn Breakup.new(before: Game, after: Game, stops: [Node]) -> Breakup {
  Breakup {
    before,
    crack: shapes.crack_points(spelling.trail(stops)),
    floes: shapes.slabs(before.sheet, after.sheet).map(cells => Floe(cells, before, after)),
    dots_to_swim: F64(after.place - before.place),
  }
}

// These times are all in seconds.
pub fn Breakup.cracks_at(self) -> F64 { seconds_to_dive }
pub fn Breakup.time_to_crack(self) -> F64 { (F64(@crack.size) * 0.03).clamp(0.5, 1.9) }
pub fn Breakup.parts_at(self) -> F64 { seconds_to_dive + @time_to_crack() + 0.15 }
fn Breakup.time_to_swim(self) -> F64 { min(0.5 + @dots_to_swim * 0.13, 2.4) }
pub fn Breakup.surfaces_at(self) -> F64 { @parts_at() + seconds_before_swimming + @time_to_swim() }
pub fn Breakup.ends_at(self) -> F64 { max(@surfaces_at(), @parts_at() + floe.seconds_in_sight) }

// How many of the crack's points it has run.
fn Breakup.progress(self, age: F64) -> F64 {
  ((age - seconds_to_dive) / @time_to_crack()).clamp(0.0, 1.0) * F64(@crack.size - 1)
}

pub fn Breakup.course(self, age: F64) -> Course {
  part = ((age - @parts_at() - seconds_before_swimming) / @time_to_swim()).clamp(0.0, 1.0)
  Course {
    route: shapes.fairway(@before.chart.route),
    place: F64(@before.place) + @dots_to_swim * part * part * (3.0 - 2.0 * part),
    // She aims a little ahead, since she lags behind whatever she follows.
    errand: if age < @parts_at() { along(@crack, @progress(age + 0.12)) } else { none },
    is_diving: age < @surfaces_at(),
  }
}

pub fn Breakup.draw_floes(self, brush: Brush, age: F64) {
  for slab in @floes { slab.draw(brush, age - @parts_at()) }
}

// The crack so far, with chips of ice flying from its tip.
pub fn Breakup.draw_crack(self, brush: Brush, age: F64) {
  if not seconds_to_dive < age < @parts_at() { return }
  progress = @progress(age)
  passed = progress.floor().to_int_clamped(0, @crack.size - 1)
  path = paths.lines([@crack[..passed + 1] + [along(@crack, progress)]])
  brush.stroke(path, "rgb(120 225 245 / 0.5)", 0.36)
  brush.stroke(path, terrain.crack_color, 0.11)

  for i in max(passed - 10, 0)..=passed {
    flown = (progress - F64(i)) / 11.0
    for k in 0..3 {
      chip = @crack[i] + scatter(i, k) * 2.6 * flown.sqrt()
      size = (0.07 + 0.1 * noise(k, i)) * (1.0 - flown)
      brush.disc(chip, size + 0.025, terrain.ice_edge_color)
      brush.disc(chip, size, "#ffffff")
    }
  }
}
