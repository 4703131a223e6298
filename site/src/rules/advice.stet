// One sentence about whichever dog most needs the player.
import ./bill { dollars }
import ./dog { Dog, Place }
import ./forecast { Forecast }
import ./shift { is_at_gate }
import ./yard { Yard }

pub fn advice(yard: Yard) -> Text {
  if not yard.is_open() { return "Closing time. Let the last drops land." }
  (_, words) = most_urgent(yard)
    else return "A dog shakes when its wetness passes its limit. Pick one up to see where the spray would go."
  words
}

// `outlook` is the forecast for the tub that's held or pointed at.
pub fn morning_advice(outlook: Forecast?) -> Text {
  forecast = outlook
    else return "Drag your gear about. Or press N to choose it, the arrows to carry it, and D to put it down."
  stains = forecast.streaks.count(streak => streak.target is :sheet(_))
  "A sheepdog left in this tub would land {stains} of its {forecast.streaks.size} drops on sheets, and cost {dollars(forecast.damage())}."
}

// The number of the dog that the advice names, if it names one.
pub fn advised_dog(yard: Yard) -> Size? {
  if not yard.is_open() { return none }
  (number, _) = try most_urgent(yard)
  number
}

fn most_urgent(yard: Yard) -> (Size, Text)? {
  var found = List<(Int, Size, Text)>()
  for number, dog in yard.dogs {
    if advice_about(yard, dog) is some((rank, words)) { found.push((rank, number, words)) }
  }

  (_, number, words) = try found.min_by(candidate => candidate.0)
  (number, words)
}

// The lower its number, the more urgent the advice.
fn advice_about(yard: Yard, dog: Dog) -> (Int, Text)? {
  name = dog.name
  if dog.coat.wind_up is not none {
    return (0, "{name} is about to shake! Get clear of the sheets!")
  }

  has_tub = occupants(yard, :tub) < yard.plan.tubs.size
  has_towel = occupants(yard, :towel) < yard.plan.towels.size
  match (dog.place, dog.need()) {
    (:home(_), _) => none
    (:held, :gate) => (1, "Take {name} to the gate.")
    (:held, _) if is_at_gate(dog) => (1, "{name} can only go home clean and dry.")
    (:held, :tub) if has_tub => (1, "Put {name} in a tub.")
    (:held, :towel) if has_towel => (1, "Put {name} on a towel.")
    (:held, _) => (1, "{name} has to wait. Find a spot where no red line reaches a sheet.")
    (:tub, :towel) => (2, "{name} is clean. Out of the tub, before that coat overflows!")
    (_, :gate) => (3, "{name} is clean and dry. Off to the gate!")
    (:grass | :puddle, :towel) if has_towel => (4, "There's a towel free for {name}.")
    (:grass | :puddle | :trotting(_), :tub) if has_tub =>
      (5, "{name} is muddy. Drag {name} to a tub.")
    (:puddle, _) => (6, "{name} is soaking up the puddle. Park {name} on the grass.")
    else => none
  }
}

fn occupants(yard: Yard, place: Place) -> Size { yard.dogs.count(dog => dog.place == place) }
