// Where a dog's next shake would land, if nothing moved and no other dog splashed.
import ./dog { Dog }
import ./geometry { Point }
import ./ledger { mud_cents, water_cents }
import ./plan { Plan }
import ./shift { set_down }
import ./spray { Target, flight_ticks }
import ./yard { Yard, spray_from }

pub data Streak { from: Point, to: Point, target: Target }

// `shaker` is the dog where it would stand and as muddy as it would be, and `set_off` has the dogs
// that it would take past their limits.
pub data Forecast { shaker: Dog, streaks: List<Streak> = [], set_off: List<Size> = [] }

// A dog that's in the hand is forecast from where it would be put down.
pub fn Forecast.new(yard: Yard, number: Size) -> Forecast {
  var trial = copy yard
  if yard.dogs[number].place == :held { trial.dogs[number] = set_down(yard, yard.dogs[number]) }
  match trial.dogs[number].place {
    :home(_) => Forecast { shaker: trial.dogs[number] }
    :tub | :puddle => after_soaking(trial, number)
    :trotting(_) | :grass | :towel | :held => as_things_stand(trial, number)
  }
}

// What a dry, muddy sheepdog would do if it were left in a tub of an empty yard.
pub fn tub_forecast(plan: Plan, tub: Point) -> Forecast {
  Forecast(Yard { ..Yard(plan), dogs: [Dog("Sheepdog", :sheepdog, tub, :tub)] }, 0)
}

// The water will set this dog off, so a trial runs until that shake has landed. Meanwhile the other
// dogs soak or dry too.
fn after_soaking(take trial: Yard, number: Size) -> Forecast {
  trial.drops.retain(drop => trial.ledger.shakes[drop.shake].dog == number)
  next = trial.ledger.shakes.size
  while trial.ledger.shakes.size == next { trial.rehearse(number) }
  streaks = streaks_of(trial, number, trial.ledger.shakes[next].burst.drops)
  var forecast = Forecast { shaker: trial.dogs[number], streaks }

  while not trial.drops.is_empty() { trial.rehearse(number) }
  for other, dog in trial.dogs {
    if dog.coat.wind_up?.cause is some(:splash(by, _)) and by == next {
      forecast.set_off.push(other)
    }
  }

  forecast
}

// There's no telling when this dog will shake, so every dog is taken to be as it is now.
fn as_things_stand(yard: Yard, number: Size) -> Forecast {
  shaker = yard.dogs[number]
  var forecast = Forecast { shaker, streaks: streaks_of(yard, number, shaker.coat.next_throw()) }
  for other, dog in yard.dogs {
    hits = forecast.streaks.count(streak => streak.target == :dog(other))
    if dog.coat.wetness <= dog.coat.limit < dog.coat.wetness + hits { forecast.set_off.push(other) }
  }

  forecast
}

fn streaks_of(yard: Yard, number: Size, count: Size) -> List<Streak> {
  things = yard.things()
  var drops = spray_from(yard.dogs[number], count, 0), streaks = List<Streak>()
  for edit drop in drops {
    target = drop.fly(things, ticks: flight_ticks) else panic("a whole flight ends in a landing")
    streaks.push(Streak { from: drop.course.from, to: drop.at(), target })
  }

  streaks
}

pub fn Forecast.damage(self) -> Int {
  cents_each = if @shaker.mud > 0 { mud_cents } else { water_cents }
  cents_each * @streaks.count(streak => streak.target is :sheet(_))
}
