// Plays the real days at random, while a referee checks the three rules from the outside. It only
// compares the yard before and after each tick, and works out its own geometry.
import random
import ./coat { Source }
import ./layout { scattered }
import ./lease_days { bare_plan }
import ./scenes { fidget }
import ./shift { Shift }
import ./spray { Drop, Target }
import ./yard { Yard }

fn is_near(a: Point, b: Point, radius: Int) -> Bool {
  (a.x - b.x) * (a.x - b.x) + (a.y - b.y) * (a.y - b.y) <= radius * radius
}

fn targets_at(yard: Yard, at: Point) -> List<Target> {
  var found = List<Target>()
  for number, dog in yard.dogs {
    radius = if dog.place == :tub { 46 } else { dog.breed.radius }
    if not dog.is_home() and is_near(at, dog.at, radius) { found.push(:dog(number)) }
  }

  for number, sheet in yard.plan.sheets {
    if sheet.left <= at.x <= sheet.right and sheet.top <= at.y <= sheet.bottom {
      found.push(:sheet(number))
    }
  }

  if yard.umbrella is some(center) and is_near(at, center, 44) { found.push(:umbrella) }
  if yard.plan.hedges.any(hedge => is_near(at, hedge, 44)) { found.push(:hedge) }
  empty_tubs =
    yard.plan.tubs.filter(tub => yard.dogs.all(dog => dog.place != :tub or dog.at != tub))
  if empty_tubs.any(tub => is_near(at, tub, 46)) { found.push(:tub) }
  if not (20 <= at.x <= 940 and 20 <= at.y <= 620) { found.push(:fence) }
  found
}

fn check_drops(yard: Yard, flying_before: [Drop], landed_before: Size) {
  for landing in yard.ledger.landings[landed_before..] {
    there = targets_at(yard, landing.at)
    expect if landing.target == :ground { there.is_empty() } else { there.has(landing.target) }
  }

  for drop in yard.drops {
    earlier =
      flying_before.first_where(other => other.shake == drop.shake and other.course == drop.course)
    for step in (earlier?.step else 0)..=drop.step {
      expect targets_at(yard, drop.course.at(step)).is_empty()
    }
  }

  thrown = yard.ledger.shakes.sum(shake => Int(shake.burst.drops))
  expect thrown == yard.drops.size + yard.ledger.landings.size
}

// Counts back through this tick's splashes to the drop that passed the dog's limit.
fn tipping_drop(yard: Yard, number: Size, landed_before: Size) -> Source {
  soaked = yard.dogs[number]
  splashes = yard.ledger.landings[landed_before..].filter(landing => landing.target == :dog(number))
  excess = soaked.coat.wetness - soaked.breed.limit
  if splashes.get(splashes.size - excess) is some(splash) {
    return :splash(splash.shake, splash.at)
  }

  expect soaked.place is :tub | :puddle
  if soaked.place == :tub { :tub } else { :puddle }
}

// For each dog that's over its limit, `overflows` has when it passed it and why.
fn refereed_tick(edit shift: Shift, edit overflows: Map<Int, (Int, Source)>) {
  (now, flying) = (shift.yard.tick, copy shift.yard.drops)
  (shaken, landed) = (shift.yard.ledger.shakes.size, shift.yard.ledger.landings.size)
  shift.advance()
  check_drops(shift.yard, flying, landed)
  for shake in shift.yard.ledger.shakes[shaken..] {
    expect overflows.swap_remove(shake.dog) == (now - 90, shake.burst.wind_up.cause)
  }

  for number, dog in shift.yard.dogs {
    if dog.coat.wetness > dog.breed.limit and not overflows.has(number) {
      overflows[number] = (now, tipping_drop(shift.yard, number, landed))
    }
  }
}

fn referee_day(plan: Plan, edit rng: random.Rng) {
  var shift = Shift(plan), overflows = Map<Int, (Int, Source)>()
  while not shift.yard.is_over() {
    if fidget(shift, edit rng) is some(move) { shift.apply(move) }
    refereed_tick(edit shift, edit overflows)
  }

  expect overflows.size == 0
  expect shift.yard.ledger.chains().any(chain => chain.shakes.size > 1)
}

test "the three rules hold all day, whatever the hand does" {
  set_time_limit(120s)
  var rng = random.new(each(1..=3))
  referee_day(each(Day.all).plan(), edit rng)
}

test "they hold on a lease's days too, however the gear is laid out" {
  set_time_limit(120s)
  (number, day) = (each(1..=3), each(2, 15))
  var rng = random.new(number)
  referee_day(scattered(bare_plan(number, day), edit rng).plan(), edit rng)
}
