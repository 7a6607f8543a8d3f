// Fits the chart to the canvas. On a tall screen it's turned, so that the whales swim upward.
import math { pi }
import ./shapes
import ./vector { Vector }

const chart_middle = Vector { x: shapes.width / 2.0, y: shapes.height / 2.0 }

// The canvas's size, in CSS pixels.
pub data Camera { width: F64, height: F64, is_turned: Bool }

// About how much of an upright window's height is above and below the canvas.
const height_of_bars = 260.0

// This goes by the window, since a long message takes some of the canvas's own height.
pub fn turns_in(window_width: F64, window_height: F64) -> Bool {
  window_height - height_of_bars > window_width
}

pub fn Camera.angle(self) -> F64 {
  if @is_turned { -pi / 2.0 } else { 0.0 }
}

// Pixels to a step.
pub fn Camera.scale(self) -> F64 {
  (along, across) = if @is_turned { (@height, @width) } else { (@width, @height) }
  max(min(along / (shapes.width + 1.0), across / shapes.height), 1.0)
}

pub fn Camera.to_screen(self, point: Vector) -> Vector {
  offset = (point - chart_middle) * @scale()
  turned = if @is_turned { offset.turned_right() * -1.0 } else { offset }
  Vector { x: @width / 2.0, y: @height / 2.0 } + turned
}
