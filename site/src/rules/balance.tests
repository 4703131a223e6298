// A simple player, at a person's pace, shows that each day's goal can be met, and takes care.
import ./bill { Bill, stars }
import ./dog { Dog, Place }
import ./forecast { Forecast }
import ./geometry { Point, point }
import ./plan { gate }
import ./shift { Shift }
import ./week { Day }
import ./yard { Yard }

type Errand = deliver(Point) | park

fn vacant(yard: Yard, stations: [Point]) -> Errand? {
  :deliver(try stations.first_where(at => yard.dogs.all(dog => dog.at != at)))
}

// What to do with a dog, and how urgent that is.
fn errand_for(yard: Yard, dog: Dog, is_careful: Bool) -> (Int, Errand)? {
  if dog.coat.wind_up is not none {
    return if is_careful and dog.place != :grass { (5, :park) } else { none }
  }

  match dog.need() {
    :gate => if not dog.is_home() { return (3, :deliver(gate)) }
    :towel => {
      if dog.place == :tub { return (4, vacant(yard, yard.plan.towels) else :park) }
      if dog.place != :towel { return (2, try vacant(yard, yard.plan.towels)) }
    }
    :tub => {
      if dog.place != :tub and vacant(yard, yard.plan.tubs) is some(errand) { return (1, errand) }
      if is_careful and dog.place == :puddle { return (0, :park) }
    }
  }

  none
}

// Tries the dog that's in the hand on a coarse grid, as a player would with the forecast.
fn safest_spot(edit shift: Shift, number: Size) -> Point {
  var best = gate, least_harm = Int.max_value()
  for cell in 0..24 {
    at = point(60 + cell % 6 * 168, 60 + cell / 6 * 173)
    shift.apply(:carry(at))
    outlook = Forecast(shift.yard, number)
    harm = outlook.damage() + 300 * outlook.set_off.size
    if outlook.shaker.place == :grass and harm < least_harm { (best, least_harm) = (at, harm) }
  }

  best
}

fn play(day: Day, ticks_per_move: Int, is_careful: Bool) -> Yard {
  var shift = Shift(day.plan())
  while not shift.yard.is_over() {
    for _ in 0..ticks_per_move { shift.advance() }
    var errands = List<(Int, Size, Errand)>()
    for number, dog in shift.yard.dogs {
      if errand_for(shift.yard, dog, is_careful) is some((urgency, errand)) {
        errands.push((urgency, number, errand))
      }
    }

    (_, number, errand) = errands.max_by(choice => choice.0) else continue
    shift.apply(:grab(:dog(number)))
    spot = match errand {
      :deliver(at) => at
      :park => if is_careful { safest_spot(edit shift, number) } else { point(600, 320) }
    }

    shift.apply(:carry(spot))
    shift.apply(:release)
  }

  shift.yard
}

test "a careful player earns three stars, and a careless one as quick doesn't" {
  day = each(Day.all)
  expect stars(Bill(play(day, 80, true)).total(), day.goal_cents) == 3
  expect stars(Bill(play(day, 80, false)).total(), day.goal_cents) < 3
}
