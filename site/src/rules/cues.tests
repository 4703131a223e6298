import ./scenes { add_dog, run, small_plan }

test "each event is heard once, even when some frames have no tick" {
  var day = Yard(small_plan), heard = List<Cue>()
  add_dog(edit day, :sheepdog, 100, 100, wetness: 65)
  add_dog(edit day, :pug, 180, 100, wetness: 12)
  for frame in 0..300 {
    if frame == 270 { day.dogs[1].place = :home(day.tick) }
    since = day.tick
    run(edit day, frame % 3)
    heard.append(cues(day, since))
  }

  expect heard == [:bark(41), :wind_up, :bark(28), :shake(1), :wind_up, :shake(2), :payment]
}
