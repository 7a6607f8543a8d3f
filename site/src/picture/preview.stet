// Shows what the letters in the field would do, before any breath is spent on them.
import browser
import ../rules/game { Game, Plan }
import ../rules/spelling
import ./brush { Brush }
import ./marks
import ./paths
import ./shapes { Outline, position }
import ./vector { Vector }

// A spot that the word uses, and its place in the word.
data Stop { center: Vector, letter: Text, number: Int }

pub type Preview {
  stops: List<Stop>,
  trail: List<Vector>,
  fresh_seams: List<List<Vector>>,
  slabs: List<Outline>,
  // Where the whales would surface, if they'd move.
  landing: Vector?,
  can_crack: Bool,
}

pub fn Preview.new(game: Game, word: Str, plan: Plan, can_crack: Bool) -> Preview {
  route = shapes.route_points(game.chart.route)
  Preview {
    stops: List.filled_by(plan.stops.size, i => Stop {
      center: position(plan.stops[i]),
      letter: word[i..i + 1],
      number: i + 1,
    }),
    trail: shapes.crack_points(spelling.trail(plan.stops)),
    fresh_seams: spelling.fresh_seams(game.sheet, plan.stops).map(shapes.seam_points),
    slabs: shapes.slabs(game.sheet, plan.sheet).map(slab => shapes.outline(slab)),
    landing: if can_crack and plan.place > game.place { route[plan.place] } else { none },
    can_crack,
  }
}

fn Preview.color(self) -> Str {
  if @can_crack { "#f0512e" } else { "#667d96" }
}

// The new crack is bold, and the stretches that cost nothing are only dotted.
pub fn Preview.draw_cracks(self, brush: Brush, seconds: F64) {
  tint = if @can_crack { "rgb(30 140 190 / 0.42)" } else { "rgb(90 130 165 / 0.2)" }
  for slab in @slabs { brush.fill(paths.areas(slab), tint) }

  width = brush.at_least(0.14, 3.0)
  brush.stroke(paths.lines(@fresh_seams), @color(), width)
  brush.pen.set_line_dash([0.01, 0.45])
  brush.pen.line_dash_offset = -seconds
  brush.stroke(paths.lines([@trail]), @color(), width * 1.3)
  brush.stroke(paths.lines([@trail]), "#ffffff", width * 0.6)
  brush.pen.set_line_dash(List<F64>())
}

// Lights the spots that the word uses, and numbers each with its places in the word.
pub fn Preview.draw_stops(self, brush: Brush, seconds: F64) {
  if @landing is some(landing) {
    ring = paths.circle(landing, brush.at_least(0.45, 9.0) * (1.0 + 0.12 * (seconds * 4.0).sin()))
    brush.stroke(ring, "#0b4a37", 0.2)
    brush.stroke(ring, "#7ff0c0", 0.12)
  }

  radius = marks.spot_radius(brush)
  for stop in @stops {
    brush.disc(stop.center, radius * 1.12, "#ffffff")
    brush.disc(stop.center, radius * 1.02, @color())
    brush.write(stop.letter, stop.center, radius * 1.2, "#ffffff")
  }

  for i, stop in @stops {
    earlier_visits = @stops[..i].count(other => other.center == stop.center)
    angle = -0.9 + 0.85 * F64(earlier_visits) - brush.camera.angle()
    badge = stop.center + vector.heading(angle) * radius * 1.3
    brush.disc(badge, radius * 0.5, marks.ink)
    brush.write("{stop.number}", badge, radius * 0.7, "#ffffff")
  }
}
