// Fits the chart to the canvas. On a tall screen it's turned, so that the whales swim upward.
import math { pi }
import ./shapes
import ./vector { Vector }

const chart_middle = Vector { x: shapes.width / 2.0, y: shapes.height / 2.0 }

// The canvas's size, in CSS pixels.
pub data Camera { width: F64, height: F64 }

pub fn Camera.is_turned(self) -> Bool { @height > @width }

pub fn Camera.angle(self) -> F64 {
  if @is_turned() { -pi / 2.0 } else { 0.0 }
}

// Pixels to a step.
pub fn Camera.scale(self) -> F64 {
  (long, short) = (max(@width, @height), min(@width, @height))
  max(min(long / (shapes.width + 1.0), short / shapes.height), 1.0)
}

pub fn Camera.to_screen(self, point: Vector) -> Vector {
  offset = (point - chart_middle) * @scale()
  turned = if @is_turned() { offset.turned_right() * -1.0 } else { offset }
  Vector { x: @width / 2.0, y: @height / 2.0 } + turned
}
