test "the whole chart is on the canvas, with the start at the left or the bottom" {
  for camera in [Camera { width: 1280.0, height: 500.0 }, Camera { width: 390.0, height: 600.0 }] {
    for corner in [Vector {}, chart_middle * 2.0] {
      point = camera.to_screen(corner)
      expect -0.01 < point.x < camera.width + 0.01 and -0.01 < point.y < camera.height + 0.01
    }

    start = camera.to_screen(Vector { y: chart_middle.y })
    expect if camera.is_turned() { start.y > 550.0 } else { start.x < 200.0 }
  }
}
