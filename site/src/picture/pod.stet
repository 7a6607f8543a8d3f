// The mother and her calf, who keep side by side on the route.
import ./brush { Brush }
import ./vector { Vector, along }
import ./whale { Whale }

pub type Pod { mother: Whale, calf: Whale, seconds_at_surface: F64 = 0.0 }

// Where the whales should be. `place` may be between two of the route's dots.
pub data Course {
  route: List<Vector>,
  place: F64,
  // The mother leaves the calf's side to follow a crack.
  errand: Vector? = none,
  is_diving: Bool = false,
} where route.size > 0

fn Course.heading(self) -> F64 {
  (along(@route, @place + 1.5) - along(@route, @place - 2.5)).angle()
}

// `out` is how far to the right of the route.
fn Course.berth(self, behind: F64, out: F64) -> Vector {
  forward = vector.heading(@heading())
  along(@route, @place) - forward * behind + forward.turned_right() * out
}

fn Course.mothers_berth(self) -> Vector { @errand else @berth(behind: 0.6, out: 0.5) }
fn Course.calfs_berth(self) -> Vector { @berth(behind: 0.25, out: -0.55) }

pub fn Pod.new(course: Course) -> Pod {
  Pod {
    mother: Whale(:mother, course.mothers_berth(), course.heading()),
    calf: Whale(:calf, course.calfs_berth(), course.heading()),
  }
}

pub fn Pod.swim(edit self, course: Course, seconds: F64) {
  @mother.swim(course.mothers_berth(), course.heading(), seconds)
  @calf.swim(course.calfs_berth(), course.heading(), seconds)
  @seconds_at_surface = if course.is_diving { 0.0 } else { @seconds_at_surface + seconds }
}

pub fn Pod.draw_under_ice(self, brush: Brush) {
  @mother.draw(brush)
  @calf.draw(brush)
}

pub fn Pod.draw_over_ice(self, brush: Brush) {
  for swimmer in [@mother, @calf] {
    swimmer.draw_shadow(brush)
    swimmer.draw_blow(brush, @seconds_at_surface)
  }
}
