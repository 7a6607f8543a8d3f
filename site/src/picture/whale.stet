// A bowhead whale, seen from above.
import browser
import math { pi, tau }
import ./brush { Brush }
import ./paths
import ./vector { Vector }

pub table Kind | length: F64 | skin: Str | back: Str | seconds_a_breath: F64 {
  mother       | 3.7         | "#0c1722" | "#22364a" | 5.5
  calf         | 2.0         | "#5f7890" | "#8ba3b8" | 3.4
}

// `position` is where her blowholes are, and `bend` is how far a turn has curved her tail.
pub type Whale { kind: Kind, position: Vector, heading: F64, bend: F64 = 0.0, beat: F64 = 0.0 }

// The parts of her right side. Each point is how far back from her snout it is, and how far out
// from her spine, where she's 1 long.
const body = [
  (-0.01, 0.055), (0.05, 0.11), (0.2, 0.15), (0.42, 0.168), (0.64, 0.125), (0.8, 0.04),
  (0.93, 0.018),
]

const back = [(0.0, 0.014), (0.14, 0.04), (0.28, 0.06), (0.46, 0.095), (0.66, 0.055), (0.82, 0.006)]
const chin = [(-0.012, 0.052), (0.04, 0.104), (0.1, 0.118), (0.07, 0.03)]
const snout = [(0.0, 0.018), (0.1, 0.045), (0.22, 0.07)]
const flukes = [(0.86, 0.01), (0.91, 0.11), (1.03, 0.24), (1.0, 0.1), (1.0, 0.03), (0.96, 0.0)]
const flipper = [(0.32, 0.1), (0.38, 0.21), (0.5, 0.27), (0.47, 0.17), (0.43, 0.1)]
const tail_band = [(0.82, 0.034), (0.89, 0.024)]
const blowholes = 0.26

pub fn Whale.new(kind: Kind, position: Vector, heading: F64) -> Whale {
  Whale { kind, position, heading }
}

// Follows a target, and turns to `resting_heading` once she's there.
pub fn Whale.swim(edit self, target: Vector, resting_heading: F64, seconds: F64) {
  gap = target - @position
  wanted = if gap.length() > 0.6 { gap.angle() } else { resting_heading }
  turn = wanted - @heading - tau * ((wanted - @heading) / tau).round()
  catch_up = 1.0 - (-6.0 * seconds).exp()
  @position += gap * catch_up
  @heading += turn * catch_up
  @bend += (turn.clamp(-0.9, 0.9) - @bend) * catch_up
  @beat += seconds * (1.6 + 3.0 * min(gap.length(), 3.0)) * (4.0 / @kind.length).sqrt()
}

fn Whale.point(self, behind: F64, out: F64) -> Vector {
  tail = max(behind - blowholes, 0.0)
  sway = tail * tail * (@bend * 0.6 + 0.09 * (@beat - behind * 3.0).sin())
  forward = vector.heading(@heading)
  @position
    + (forward * (blowholes - behind) + forward.turned_right() * (out + sway)) * @kind.length
}

fn Whale.side(self, part: [(F64, F64)], sign: F64) -> List<Vector> {
  part.map(((behind, out)) => @point(behind, out * sign))
}

fn Whale.both_sides(self, part: [(F64, F64)]) -> Path2D {
  paths.blob(@side(part, 1.0) + @side(part, -1.0).reversed())
}

fn Whale.silhouette(self) -> [Path2D; 4] {
  [
    paths.blob(@side(flipper, 1.0)),
    paths.blob(@side(flipper, -1.0)),
    @both_sides(flukes),
    @both_sides(body),
  ]
}

pub fn Whale.draw(self, brush: Brush) {
  parts = @silhouette()
  for part in parts { brush.stroke(part, "rgb(150 220 240 / 0.3)", 0.14) }
  for part in parts { brush.fill(part, @kind.skin) }
  brush.fill(@both_sides(chin), "#eef4f4")
  brush.fill(@both_sides(snout), @kind.skin)
  brush.fill(@both_sides(back), @kind.back)
  brush.fill(@both_sides(tail_band), "#a9bccb")
  for out in [-0.014, 0.014] {
    brush.disc(@point(blowholes, out), @kind.length * 0.011, "#050b12")
  }
}

// What shows of her through the ice. It only darkens, so it doesn't fade her in open water.
pub fn Whale.draw_shadow(self, brush: Brush) {
  brush.pen.global_composite_operation = :multiply
  for part in @silhouette() { brush.fill(part, "#c3d6e4") }
  brush.pen.global_composite_operation = :source_over
}

// A bowhead has two blowholes, so her blow is a V.
pub fn Whale.draw_blow(self, brush: Brush, seconds_at_surface: F64) {
  breaths = seconds_at_surface / @kind.seconds_a_breath
  part = (breaths - breaths.floor()) * @kind.seconds_a_breath / 1.9
  if not 0.0 < part < 1.0 { return }

  size = @kind.length * part.sqrt()
  ripple = paths.circle(@position, @kind.length * (0.15 + 0.35 * part))
  brush.stroke(ripple, "rgb(220 245 255 / {0.4 * (1.0 - part)})", 0.05)
  for lean in [-0.62, 0.62] {
    for puff in [0.08, 0.16, 0.24, 0.31] {
      center = @position + vector.heading(@heading + pi + lean) * size * puff
      brush.disc(center, size * puff * 0.34, "rgb(245 252 255 / {0.8 * (1.0 - part)})")
    }
  }
}
