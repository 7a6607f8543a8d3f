test "the whole chart is on the canvas, with the start at the left or the bottom" {
  for (width, height) in [(1280.0, 500.0), (390.0, 600.0)] {
    camera = Camera { width, height, is_turned: height > width }
    for corner in [Vector {}, chart_middle * 2.0] {
      point = camera.to_screen(corner)
      expect -0.01 < point.x < camera.width + 0.01 and -0.01 < point.y < camera.height + 0.01
    }

    start = camera.to_screen(Vector { y: chart_middle.y })
    expect if camera.is_turned { start.y > 550.0 } else { start.x < 200.0 }
  }
}

test "the whole chart is on a canvas that's the wrong shape for the way that it lies" {
  camera = each(
    Camera { width: 360.0, height: 320.0, is_turned: true },
    Camera { width: 320.0, height: 360.0, is_turned: false },
  )
  for corner in [Vector {}, chart_middle * 2.0] {
    point = camera.to_screen(corner)
    expect 0.0 < point.x < camera.width and 0.0 < point.y < camera.height
  }
}
