import ./dog { Breed }
import ./plan { Plan }
import ./scenes { add_dog, run, small_plan, tub }
import ./week { Day }

test "a forecast comes true, drop for drop" (breed: Breed, x: u8, y: u8, shortfall: u8) {
  var day = Yard(small_plan)
  add_dog(edit day, breed, 280 + Int(x), 80 + Int(y), wetness: breed.limit)
  add_dog(edit day, :poodle, 420, 260, wetness: 36 - Int(shortfall) % 4)
  forecast = Forecast(day, 0)
  day.dogs[0].coat.add_drop(:tub, 0)
  run(edit day, 150)

  landed = day.ledger.landings.map(landing => (landing.at, landing.target))
  expect landed.size == forecast.streaks.size
  expect forecast.streaks.all(streak => landed.has((streak.to, streak.target)))
  expect forecast.damage() == day.ledger.damage_by(0)
  expect forecast.set_off.has(1) == (day.dogs[1].coat.wind_up is not none)
}

test "a dog that's held beside a tub is forecast as if it were in it" {
  var day = Yard(small_plan)
  add_dog(edit day, :sheepdog, tub.x + 30, tub.y)
  day.dogs[0].place = :held
  while_held = Forecast(day, 0)
  day.dogs[0] = Dog { ..day.dogs[0], at: tub, place: :tub }
  expect while_held == Forecast(day, 0)
}

test "a dog in Monday's upper tub, or held over it, is tagged with what it's then charged" {
  (breed, wetness, lines, red_lines, is_muddy, cents) = each(
    (Breed.corgi, 0, 23, 4, false, 80),
    (Breed.pug, 12, 11, 3, true, 120),
    (Breed.sheepdog, 61, 50, 17, false, 340),
    (Breed.poodle, 36, 29, 9, true, 360),
  )
  var day = Yard(Plan { ..Day.monday.plan(), bookings: small_plan.bookings })
  add_dog(edit day, breed, 450, 270, wetness: wetness)
  day.dogs[0].place = each(:tub, :held)
  forecast = Forecast(day, 0)
  expect forecast.damage() == cents and forecast.streaks.size == lines
  expect forecast.streaks.count(streak => streak.target is :sheet(_)) == red_lines

  day.dogs[0].place = :tub
  while day.ledger.shakes.is_empty() or not day.drops.is_empty() { day.advance() }
  expect day.ledger.shakes[0].is_muddy == is_muddy and day.ledger.damage_by(0) == cents
}
