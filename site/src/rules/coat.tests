import ./geometry { point }

fn full_coat() -> Coat {
  var coat = Coat(12)
  for _ in 0..12 { coat.add_drop(:tub, 0) }
  coat
}

test "a coat that's exactly at its limit never shakes" {
  var coat = full_coat()
  expect coat.wind_up is none and coat.shake(1_000_000) is none
}

test "one drop more starts a wind-up of a second and a half, and then one shake" {
  var coat = full_coat()
  coat.add_drop(:puddle, 100)
  expect coat.shake(189) is none
  expect coat.shake(190)?.drops == 10
  expect coat.wetness == 3 and coat.shake(191) is none
}

test "of two splashes in the same tick, the one that passed the limit is credited" {
  var coat = full_coat()
  coat.add_drop(:splash(4, point(1, 1)), 7)
  coat.add_drop(:splash(5, point(2, 2)), 7)
  expect coat.shake(97)?.wind_up == WindUp { cause: :splash(4, point(1, 1)), since: 7 }
}

test "a towel dries a calm dog, but can't stop a wind-up" {
  var coat = full_coat()
  coat.dry_drop()
  expect coat.wetness == 11
  for _ in 0..2 { coat.add_drop(:tub, 0) }
  coat.dry_drop()
  expect coat.wetness == 13 and coat.is_due(90)
}
