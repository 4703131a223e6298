import ./scenes { add_dog, small_plan }

test "nobody is sent to a tub that's taken, and a wind-up comes before all else" {
  var day = Yard(small_plan)
  for _ in 0..2 { add_dog(edit day, :pug, 100, 100) }
  day.dogs[0].place = :puddle
  expect advice(day) == "Rex is muddy. Drag Rex to a tub."
  day.dogs[1].place = :tub
  expect advice(day) == "Rex is soaking up the puddle. Park Rex on the grass."
  day.dogs[0].place = :held
  expect advice(day).starts_with("Rex has to wait.")
  add_dog(edit day, :pug, 100, 100, wetness: 13)
  expect advice(day).starts_with("Rex is about to shake!")
}
