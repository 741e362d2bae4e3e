fn press(edit camera: Camera, key: Str) {
  event = KeyEvent { key, target_is_self: true }
  camera.steer(gestures.key(event, camera.width, camera.height) else panic("it moves the view"))
}

test "in any window and at any zoom, the arrows can aim at any part of the hill, which is in view" (
  width: u8,
  height: u8,
  zooms: u8,
  across: u8,
  down: u8,
) {
  var camera = Camera {}
  camera.resize(320.0 + F64(width) * 9.0, 320.0 + F64(height) * 5.0)
  for _ in 0..zooms % 6 { press(edit camera, "+") }

  // An arrow goes a tenth of the view, so it can get within half of that.
  wanted = vec2(F32(across) / 255 * hill.width, F32(down) / 255 * hill.height)
  slack = camera.view().size / 20 + 0.01
  for _ in 0..200 {
    gap = wanted - camera.aim()
    if gap.x.abs() > slack.x {
      press(edit camera, if gap.x < 0 { "ArrowLeft" } else { "ArrowRight" })
    }

    if gap.y.abs() > slack.y {
      press(edit camera, if gap.y < 0 { "ArrowUp" } else { "ArrowDown" })
    }

    uv = (camera.aim() - camera.view().top_left) / camera.view().size
    expect -0.001 < uv.x < 1.001 and -0.001 < uv.y < 1.001
  }

  miss = (wanted - camera.aim()).abs()
  expect miss.x <= slack.x and miss.y <= slack.y
}
