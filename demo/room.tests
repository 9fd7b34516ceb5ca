test "the lamp changes no pixel outside its region" (x: u8, y: u8, sample_number: u8) {
  lit = Room { width: 64, lamp: vec2(F32(x) / 16.0, F32(y) / 28.0) }
  unlit = Room { width: 64, lamp: vec2(-99.0, -99.0) }
  var changed = 0
  for at in 0..64 * 36 {
    (column, row) = (at % 64, at / 64)
    color = lit.sample_pixel(column, row, sample_number)
    if color == unlit.sample_pixel(column, row, sample_number) { continue }
    expect lit.lamp_region().has(column, row)
    changed += 1
  }

  expect changed > 0 or pillars.any(pillar => (lit.lamp - pillar.center).length() < pillar.radius)
}

test "samples disagree at a shadow's soft edge, and agree on top of a pillar" {
  room = Room { width: 1600, lamp: vec2(-99.0, -99.0) }
  edge = List.filled_by(32, n => room.sample_pixel(200, 530, n).b)
  expect (edge.max() else 0.0) > 3.0 * (edge.min() else 0.0)
  expect List.filled_by(32, n => room.sample_pixel(300, 300, n)).all(color => color == gray(0.5))
}
