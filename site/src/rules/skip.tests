import random
import ./bill { Bill }
import ./geometry { Point, point }
import ./layout { scattered }
import ./lease_days { bare_plan }
import ./plan { Plan, gate }
import ./shift { Move }
import ./week { Day }

// Where things are on Monday.
const tub = point(450, 270)
const towel = point(660, 320)

fn wait_until(edit shift: Shift, tick: Int) {
  while shift.yard.tick < tick { shift.advance() }
}

fn put(edit shift: Shift, number: Size, at: Point) {
  for move in [Move.grab(:dog(number)), :carry(at), :release] { shift.apply(move) }
}

fn park(edit shift: Shift, number: Size) { put(edit shift, number, point(80 + number * 100, 430)) }

// Half a second into Monday, the corgi is put here.
fn corgi_at(at: Point) -> Shift {
  var shift = Shift(Day.monday.plan())
  wait_until(edit shift, 30)
  put(edit shift, 0, at)
  shift
}

// The tick, and the first dog's wetness and mud.
fn skip_and_look(edit shift: Shift) -> (Int, Int, Int) {
  skip_wait(edit shift)
  (shift.yard.tick, shift.yard.dogs[0].coat.wetness, shift.yard.dogs[0].mud)
}

fn does_nothing(shift: Shift) -> Bool {
  var pressed = copy shift
  skip_wait(edit pressed)
  not can_skip(shift) and pressed == shift
}

test "skips end as the corgi is clean, as it's dry, and as each of the next two dogs comes in" {
  var shift = corgi_at(tub)
  expect skip_and_look(edit shift) == (300, 26, 0)
  put(edit shift, 0, towel)
  expect skip_and_look(edit shift) == (501, 0, 0)
  put(edit shift, 0, gate)
  expect Bill(shift.yard).takings() == 1100

  for (tick, count) in [(721, 2), (751, 3)] {
    skip_wait(edit shift)
    expect shift.yard.tick == tick and shift.yard.dogs.size == count
  }
}

test "a tip runs out in skipped time" {
  var shift = corgi_at(point(80, 430))
  for number, tick in [721, 751, 1801] {
    expect skip_and_look(edit shift) == (tick, 0, 270)
    park(edit shift, number + 1)
  }

  for station in [tub, towel] {
    put(edit shift, 0, station)
    while shift.yard.dogs[0].need() == if station == tub { :tub } else { :towel } {
      shift.advance()
    }
  }

  put(edit shift, 0, gate)
  expect Bill(shift.yard).takings() == 900
}

test "an arrival cuts a soak's skip short" {
  var shift = corgi_at(point(80, 430))
  wait_until(edit shift, 600)
  put(edit shift, 0, tub)
  expect skip_and_look(edit shift) == (721, 24, 149)
}

test "after the last arrival there's nothing to skip, until a soak that closing time cuts short" {
  var shift = Shift(Plan { ..bare_plan(7, 1), tubs: [tub] })
  for number, tick in [1, 31, 61, 91, 121, 1561] {
    skip_wait(edit shift)
    expect shift.yard.tick == tick
    park(edit shift, number)
  }

  expect does_nothing(shift)
  wait_until(edit shift, 5280)
  put(edit shift, 1, tub)
  skip_wait(edit shift)
  expect shift.yard.tick == 5400 and shift.yard.is_over() and does_nothing(shift)
  expect shift.yard.dogs[1].coat.wetness == 24 and Bill(shift.yard).total() == 800
}

test "a dog that's left clean in a tub, dry on a towel or in a puddle is nothing to wait for" {
  monday = Day.monday.plan()
  var shift = Shift(Plan { ..monday, bookings: monday.bookings[..1] })
  wait_until(edit shift, 100)
  expect shift.yard.dogs[0].place == :puddle and does_nothing(shift)

  // The first time on the towel, it's still muddy.
  for station in [towel, tub, towel] {
    put(edit shift, 0, station)
    expect can_skip(shift)
    skip_wait(edit shift)
    expect does_nothing(shift)
  }

  expect shift.yard.dogs[0].need() == :gate
}

test "nothing is skipped with a dog or the umbrella in hand" {
  var shift = Shift(Day.tuesday.plan())
  shift.advance()
  expect can_skip(shift)
  shift.apply(:grab(each(shift.items())))
  expect does_nothing(shift)
}

test "a skip ends as a dog passes its limit, and none of its wind-up can be skipped" {
  var shift = corgi_at(tub)
  skip_wait(edit shift)
  expect skip_and_look(edit shift) == (475, 29, 0)
  for _ in 0..90 {
    expect does_nothing(shift) and shift.yard.ledger.shakes.is_empty()
    shift.advance()
  }

  expect shift.yard.ledger.shakes.size == 1 and can_skip(shift)
}

// The slow model of a press, from the README's words. It waits, and watches the yard.
fn wait_instead(edit shift: Shift) {
  start = copy shift.yard
  is_awaited = start.dogs.size < start.plan.bookings.size
    or start.dogs.any(
      dog => (dog.place, dog.need()) == (:tub, :tub)
        or (dog.place == :towel and dog.coat.wetness != 0)
    )
  if not is_awaited or shift.held is not none { return }
  while shift.yard.tick < start.plan.closing_tick and shift.yard.dogs.size == start.dogs.size {
    before = copy shift.yard.dogs
    if before.any(dog => dog.coat.wetness > dog.breed.limit) { return }
    shift.advance()
    for number, was in before {
      now = shift.yard.dogs[number]
      if was.mud > 0 and now.mud == 0 { return }
      if was.coat.wetness > 0 and now.coat.wetness == 0 { return }
    }
  }
}

// Both players make the same moves at random. One skips wherever the other waits.
fn compare_day(plan: Plan, edit rng: random.Rng) {
  var skipper = Shift(plan), waiter = Shift(plan), skipped = 0
  while not skipper.yard.is_over() {
    since = skipper.yard.tick
    could_skip = can_skip(skipper)
    skip_wait(edit skipper)
    wait_instead(edit waiter)
    expect skipper == waiter and could_skip == (skipper.yard.tick > since)
    skipped += skipper.yard.tick - since

    var moves: List<Move> = [:release]
    if rng.choice(skipper.items()) is some(item) {
      places = plan.tubs + plan.towels + [gate, point(rng.below(960), rng.below(640))]
      moves.extend([:grab(item), :carry(places[rng.below(places.size)])])
      if rng.below(8) > 0 { moves.push(:release) }
    }

    for move in moves {
      skipper.apply(move)
      waiter.apply(move)
    }

    for _ in 0..rng.below(40) {
      skipper.advance()
      waiter.advance()
    }
  }

  expect skipped > 600 and skipper.yard.ledger.shakes.size > 0
}

test "a weekday that's skipped through goes just as if the player had waited" {
  set_time_limit(120s)
  var rng = random.new(each(1..=3))
  compare_day(each(Day.all).plan(), edit rng)
}

test "so does a lease's day" {
  set_time_limit(120s)
  (number, day) = (each(1..=3), each(1, 15))
  var rng = random.new(number)
  compare_day(scattered(bare_plan(number, day), edit rng).plan(), edit rng)
}
