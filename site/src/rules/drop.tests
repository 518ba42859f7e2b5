fn thrown(x: F64, y: F64, vx: F64, vy: F64, form: Form) -> Drop {
  var drop = Drop.at(x, y) else panic("there's no space there")
  drop.become(form)
  for _ in 0..30 {
    drop.vx = vx
    drop.vy = vy
    drop.glide()
  }

  drop
}

expect Drop.at(4.0, 700.0) is none and Drop.at(-50.0, 700.0) is none

test "no speed takes a drop through a floor or a pane" {
  speed = each(1.0, 7.9, 16.0, 1e9)
  expect 632.0 < thrown(250.0, 620.0, 0.0, speed, :wet).y < 640.0
  expect 8.0 < thrown(30.0, 690.0, -speed, 0.0, :wet).x < 16.0
}

test "a grille stops wet ink, and lets foam and soot through" {
  expect thrown(80.0, 620.0, 0.0, 2.0, :wet).y < 640.0
  expect thrown(80.0, 660.0, 0.0, -2.0, each(Form.foam, Form.soot)).y == 600.0
}

test "foam that bursts inside a grille drips out of it" {
  expect thrown(80.0, 641.0, 0.0, 1.0, :wet).y == 671.0
}
