// Where a dog's next shake would land, if nothing moved and no more water reached the dog.
import ./dog { Dog }
import ./geometry { Point }
import ./ledger { mud_cents, water_cents }
import ./shift { set_down }
import ./spray { Target, flight_ticks }
import ./yard { Yard, spray_from }

pub data Streak { from: Point, to: Point, target: Target }

// `shaker` is the dog as it would stand, and `set_off` has the dogs that it would take past their
// limits.
pub data Forecast { shaker: Dog, streaks: List<Streak> = [], set_off: List<Size> = [] }

// A dog that's in the hand is forecast from where it would be put down.
pub fn Forecast.new(yard: Yard, number: Size) -> Forecast {
  var trial = Yard { plan: yard.plan, dogs: yard.dogs, umbrella: yard.umbrella }
  if yard.dogs[number].place == :held { trial.dogs[number] = set_down(yard, yard.dogs[number]) }
  var forecast = Forecast { shaker: trial.dogs[number] }
  if forecast.shaker.is_home() { return forecast }

  things = trial.things()
  var drops = spray_from(forecast.shaker, forecast.shaker.coat.next_throw(), 0)
  for edit drop in drops {
    target = drop.fly(things, ticks: flight_ticks) else panic("a whole flight ends in a landing")
    forecast.streaks.push(Streak { from: drop.course.from, to: drop.at(), target })
  }

  for other, dog in yard.dogs {
    hits = forecast.streaks.count(streak => streak.target == :dog(other))
    if dog.coat.wetness <= dog.coat.limit < dog.coat.wetness + hits { forecast.set_off.push(other) }
  }

  forecast
}

pub fn Forecast.damage(self) -> Int {
  cents_each = if @shaker.mud > 0 { mud_cents } else { water_cents }
  cents_each * @streaks.count(streak => streak.target is :sheet(_))
}
