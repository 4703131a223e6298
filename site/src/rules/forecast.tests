import ./dog { Breed }
import ./scenes { add_dog, run, small_plan, tub }

test "a forecast comes true, drop for drop" (breed: Breed, x: u8, y: u8, shortfall: u8) {
  var day = Yard(small_plan)
  add_dog(edit day, breed, 280 + Int(x), 80 + Int(y), wetness: breed.limit)
  add_dog(edit day, :poodle, 420, 260, wetness: 36 - Int(shortfall) % 4)
  forecast = Forecast(day, 0)
  day.dogs[0].coat.add_drop(:tub, 0)
  run(edit day, 150)

  landed = day.ledger.landings.map(landing => (landing.at, landing.target))
  expect landed.size == forecast.streaks.size
  expect forecast.streaks.all(streak => landed.has((streak.to, streak.target)))
  expect forecast.damage() == day.ledger.damage_by(0)
  expect forecast.set_off.has(1) == (day.dogs[1].coat.wind_up is not none)
}

test "a dog that's held beside a tub is forecast as if it were in it" {
  var day = Yard(small_plan)
  add_dog(edit day, :sheepdog, tub.x + 30, tub.y)
  day.dogs[0].place = :held
  while_held = Forecast(day, 0)
  day.dogs[0] = Dog { ..day.dogs[0], at: tub, place: :tub }
  expect while_held == Forecast(day, 0)
}
