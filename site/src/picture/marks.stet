// What the player reads off the ice: the route, the calf's reach and the lettered weak spots.
import browser
import ../rules/game { Game }
import ../rules/spelling { Spot }
import ./brush { Brush }
import ./paths
import ./shapes { position }
import ./vector { Vector, noise }

const gold = "#f2a900"
pub const ink = "#123047"

// Dots are white where there's air, gold where the calf could get to, and gray beyond that.
// `place` is where she's drawn, which is behind the game's while she swims.
pub fn draw_route(brush: Brush, game: Game, place: Size) {
  band = shapes.smoothed(shapes.fairway(game.chart.route))
  brush.stroke(paths.lines([band]), "rgb(90 150 190 / 0.13)", 1.3)

  points = shapes.route_points(game.chart.route)
  radius = brush.at_least(0.2, 4.0)
  for i in place + 1..points.size {
    if game.sheet.is_clear_at(game.chart.route[i]) {
      brush.disc(points[i], radius * 0.65, "#ffffff")
    } else if i - place <= game.strength.reach {
      brush.disc(points[i], radius * 1.9, "rgb(255 200 60 / 0.25)")
      brush.disc(points[i], radius, gold)
    } else {
      brush.disc(points[i], radius * 0.55, "#7c9cb3")
    }
  }
}

pub fn spot_radius(brush: Brush) -> F64 { brush.at_least(0.56, 12.0) }

pub fn draw_spots(brush: Brush, game: Game) {
  for spot in game.spots() { draw_spot(brush, spot, position(spot.node)) }
}

pub fn draw_spot(brush: Brush, spot: Spot, center: Vector) {
  radius = spot_radius(brush)
  brush.disc(center, radius * 1.35, "rgb(110 190 220 / 0.25)")
  brush.stroke(paths.lines(hairlines(center, radius, spot.node.x)), "rgb(70 150 190 / 0.55)", 0.035)
  brush.disc(center, radius, "#5aa9c9")
  brush.disc(center, radius * 0.9, "#cdeaf4")
  brush.write("{Char(spot.letter)}", center, radius * 1.2, ink)
}

// The fine cracks round a weak spot.
fn hairlines(center: Vector, radius: F64, seed: Int) -> List<List<Vector>> {
  List.filled_by(7, k => {
    angle = F64(k) * 0.9 + noise(seed, k) * 0.6
    length = radius * (1.35 + 0.45 * noise(k, seed))
    points: List<Vector> = [
      center + vector.heading(angle) * radius,
      center + vector.heading(angle + 0.1) * radius * 1.25,
      center + vector.heading(angle - 0.05) * length,
    ]
    points
  })
}
