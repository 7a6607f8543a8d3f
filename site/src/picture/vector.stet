// A point or a direction, with y pointing down.
pub data Vector { x: F64 = 0.0, y: F64 = 0.0 }
pub Vector is vector

pub fn heading(angle: F64) -> Vector { Vector { x: angle.cos(), y: angle.sin() } }

pub fn Vector.length(self) -> F64 { @x.hypot(@y) }
pub fn Vector.angle(self) -> F64 { @y.atan2(@x) }
pub fn Vector.turned_right(self) -> Vector { Vector { x: -@y, y: @x } }

pub fn Vector.toward(self, other: Vector, part: F64) -> Vector { self + (other - self) * part }

// The point that's `steps` of the way through a list, which may be between two of its points.
pub fn along(points: [Vector], steps: F64) -> Vector {
  require points.size > 0

  last = points.size - 1
  index = steps.floor().to_int_clamped(0, last)
  points[index].toward(points[min(index + 1, last)], (steps - F64(index)).clamp(0.0, 1.0))
}

pub fn middle(points: [Vector]) -> Vector {
  var total = Vector {}
  for point in points { total += point }
  total / F64(max(points.size, 1))
}

// A number from 0 to 1 that looks random, but is always the same for the same arguments.
pub fn noise(a: Int, b: Int) -> F64 {
  wave = (F64(a) * 12.9898 + F64(b) * 78.233).sin() * 43758.5453
  wave - wave.floor()
}

// An offset of up to a half each way, which is likewise always the same.
pub fn scatter(a: Int, b: Int) -> Vector {
  Vector { x: noise(a, b) - 0.5, y: noise(b + 31, a + 17) - 0.5 }
}
