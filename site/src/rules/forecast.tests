import ./dog { Breed, Dog, Place }
import ./geometry { point }
import ./plan { Plan, sheet_at }
import ./scenes { add_dog, puddle, run, small_plan, tub }
import ./week { Day }

test "a forecast comes true, drop for drop" (breed: Breed, x: u8, y: u8, shortfall: u8) {
  var day = Yard(small_plan)
  add_dog(edit day, breed, 280 + Int(x), 80 + Int(y), wetness: breed.limit)
  add_dog(edit day, :poodle, 420, 260, wetness: 36 - Int(shortfall) % 4)
  forecast = Forecast(day, 0)
  day.dogs[0].coat.add_drop(:tub, 0)
  run(edit day, 150)

  landed = day.ledger.landings.map(landing => (landing.at, landing.target))
  expect landed.size == forecast.streaks.size
  expect forecast.streaks.all(streak => landed.has((streak.to, streak.target)))
  expect forecast.damage() == day.ledger.damage_by(0)
  expect forecast.set_off.has(1) == (day.dogs[1].coat.wind_up is not none)
}

test "a dog that's held beside a tub is forecast as if it were in it" {
  var day = Yard(small_plan)
  add_dog(edit day, :sheepdog, tub.x + 30, tub.y)
  day.dogs[0].place = :held
  while_held = Forecast(day, 0)
  day.dogs[0] = Dog { ..day.dogs[0], at: tub, place: :tub }
  expect while_held == Forecast(day, 0)
}

test "a dog in Monday's upper tub, or held over it, is tagged with what it's then charged" {
  (breed, wetness, lines, red_lines, is_muddy, cents) = each(
    (Breed.corgi, 0, 23, 4, false, 80),
    (Breed.pug, 12, 11, 3, true, 120),
    (Breed.sheepdog, 61, 50, 17, false, 340),
    (Breed.poodle, 36, 29, 9, true, 360),
  )
  var day = Yard(Plan { ..Day.monday.plan(), bookings: small_plan.bookings })
  add_dog(edit day, breed, 450, 270, wetness: wetness)
  day.dogs[0].place = each(:tub, :held)
  forecast = Forecast(day, 0)
  expect forecast.damage() == cents and forecast.streaks.size == lines
  expect forecast.streaks.count(streak => streak.target is :sheet(_)) == red_lines

  day.dogs[0].place = :tub
  while day.ledger.shakes.is_empty() or not day.drops.is_empty() { day.advance() }
  expect day.ledger.shakes[0].is_muddy == is_muddy and day.ledger.damage_by(0) == cents
}

// Wetness is counted down from one past the limit, and `waited` is the time toward the next drop.
data Sitter { breed: Breed, shortfall: u8, mud: u8, waited: u8 }

fn seat(edit day: Yard, sitter: Sitter, at: Point, place: Place) {
  most = sitter.breed.limit + 1
  add_dog(edit day, sitter.breed, at.x, at.y, wetness: most - sitter.shortfall % (most + 1))
  edit dog = day.dogs[day.dogs.size - 1]
  (dog.place, dog.mud, dog.sitting_ticks) = (place, sitter.mud, sitter.waited % 110)
}

// A sheet is near both the tub and the puddle.
const bath_plan = Plan { ..small_plan, sheets: [sheet_at(150, 500)] }

// Lets go of the first dog, and checks its next shake, unless another dog splashes one meanwhile.
fn expect_forecast_to_come_true(take day: Yard) {
  (forecast, earlier) = (Forecast(day, 0), day.ledger.shakes.size)
  if day.dogs[0].place == :held { day.dogs[0] = set_down(day, day.dogs[0]) }
  while not day.ledger.shakes[earlier..].any(shake => shake.dog == 0) { day.advance() }
  shake = day.ledger.shakes.find_last_where(shake => shake.dog == 0) else panic("it has shaken")
  while day.drops.any(drop => drop.shake == shake) { day.advance() }

  landed = day.ledger.landings.filter(landing => landing.shake == shake)
  expect landed.size > 0
  for landing in day.ledger.landings {
    if landing.target is :dog(_) and day.ledger.shakes[landing.shake].dog != 0 { return }
  }

  expect forecast.damage() == day.ledger.damage_by(shake)
  expect forecast.streaks.size == landed.size
  for streak in forecast.streaks {
    expect landed.any(landing => landing.at == streak.to and landing.target == streak.target)
  }

  for number, dog in day.dogs {
    is_set_off = dog.coat.wind_up?.cause is some(:splash(by, _)) and by == shake
    expect forecast.set_off.has(number) == is_set_off
  }
}

test "a bathing dog's forecast comes true, whenever it's made" (bather: Sitter, head_start: u8) {
  (at, place) = each((tub, Place.tub), (puddle, Place.puddle))
  var day = Yard(bath_plan)
  seat(edit day, bather, at, place)
  run(edit day, Int(head_start) * 3)
  if each(false, true) { (day.dogs[0].place, day.dogs[0].at.x) = (:held, at.x + 20) }
  expect_forecast_to_come_true(day)
}

test "its gold rings come true, as a neighbor soaks or dries" (bather: Sitter, neighbor: Sitter) {
  var day = Yard(bath_plan)
  seat(edit day, bather, tub, :tub)
  seat(edit day, neighbor, point(tub.x + 95, tub.y), each(:grass, :puddle, :tub, :towel))
  expect_forecast_to_come_true(day)
}

test "its gold rings allow for the drops of its last shake that are still in the air" {
  var day = Yard(bath_plan)
  seat(edit day, Sitter { breed: :pug, shortfall: 0, mud: 0, waited: 0 }, tub, :tub)
  add_dog(edit day, :poodle, tub.x + 95, tub.y, wetness: each(30..=36))
  run(edit day, each(85..=100))
  expect_forecast_to_come_true(day)
}

test "a neighbor is ringed for how wet it will be, and only when the shaker is bathing" {
  (shaker_place, place, wetness, is_ringed) = each(
    (Place.tub, Place.towel, 64, false),
    (Place.tub, Place.tub, 0, true),
    (Place.grass, Place.towel, 64, true),
    (Place.grass, Place.tub, 0, false),
  )
  var day = Yard(small_plan)
  add_dog(edit day, :corgi, 400, 380)
  add_dog(edit day, :sheepdog, 495, 380, wetness: wetness)
  (day.dogs[0].place, day.dogs[1].place) = (shaker_place, place)
  expect Forecast(day, 0).set_off.has(1) == is_ringed
}

test "a hedge stops two of a corgi's drops at no charge, as its forecast says" {
  monday = Day.monday.plan()
  var day = Yard(Plan { ..monday, hedges: [point(560, 200)], bookings: small_plan.bookings })
  add_dog(edit day, :corgi, 450, 270)
  day.dogs[0].place = :tub
  forecast = Forecast(day, 0)
  while day.ledger.shakes.is_empty() or not day.drops.is_empty() { day.advance() }

  expect forecast.damage() == 60 and day.ledger.damage_by(0) == 60
  for targets in [forecast.streaks.map(it => it.target), day.ledger.landings.map(it => it.target)] {
    expect targets.size == 23 and targets.count(target => target == :hedge) == 2
    expect targets.count(target => target is :sheet(_)) == 3
  }
}

test "a morning's tub is forecast with a dry, muddy sheepdog in it" {
  (at, has_hedge, on_hedge, red_lines, cents) = each(
    (point(450, 270), false, 0, 17, 340),
    (point(450, 270), true, 5, 13, 260),
    (point(860, 540), false, 0, 1, 20),
  )
  var plan = Day.monday.plan()
  plan.tubs[0] = at
  if has_hedge { plan.hedges.push(point(560, 200)) }
  forecast = tub_forecast(plan, at)
  expect forecast.streaks.size == 50 and forecast.damage() == cents
  expect forecast.streaks.count(streak => streak.target == :hedge) == on_hedge
  expect forecast.streaks.count(streak => streak.target is :sheet(_)) == red_lines
}
