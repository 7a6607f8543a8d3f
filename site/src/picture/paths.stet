// Paths for a canvas to fill or stroke.
import browser
import math { tau }
import ./vector { Vector }

pub fn areas(loops: [List<Vector>]) -> Path2D {
  path = Path2D()
  for points in loops {
    add_line(path, points)
    path.close_path()
  }

  path
}

pub fn lines(strokes: [List<Vector>]) -> Path2D {
  path = Path2D()
  for points in strokes { add_line(path, points) }
  path
}

pub fn circle(center: Vector, radius: F64) -> Path2D {
  path = Path2D()
  path.arc(center.x, center.y, max(radius, 0.0), 0, tau)
  path
}

// A closed curve that rounds off each of these points.
pub fn blob(points: [Vector]) -> Path2D {
  path = Path2D()
  for i, point in points {
    start = point.toward(points[(i + points.size - 1) % points.size], 0.5)
    end = point.toward(points[(i + 1) % points.size], 0.5)
    if i == 0 { path.move_to(start.x, start.y) }
    path.quadratic_curve_to(point.x, point.y, end.x, end.y)
  }

  path
}

fn add_line(path: Path2D, points: [Vector]) {
  for i, point in points {
    if i == 0 { path.move_to(point.x, point.y) } else { path.line_to(point.x, point.y) }
  }
}
