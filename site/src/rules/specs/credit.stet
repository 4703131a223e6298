// What "credited to the splash that triggered it" means, for the yard's and the shift's claims.
import ../coat { Coat, WindUp }
import ../dog { Dog }
import ../ledger { Landing }
import ../yard { Yard }

// If the wind-up blames a splash, a drop of that shake landed on that dog, there and then.
pub spec fn is_borne_out(wind_up: WindUp, dog: Size, landings: [Landing]) -> Bool {
  if wind_up.cause is :splash(shake, at) {
    landings.has(Landing { shake, target: :dog(dog), at, tick: wind_up.since })
  }
}

// That goes for all of the day's shakes, and for those that are on their way.
pub spec fn has_true_credits(yard: Yard) -> Bool {
  landings = yard.ledger.landings
  every shake in yard.ledger.shakes { is_borne_out(shake.burst.wind_up, shake.dog, landings) }
    and every number, dog in yard.dogs {
      if dog.coat.wind_up is some(wind_up) { is_borne_out(wind_up, number, landings) }
    }
}

// A wind-up that has just begun isn't backdated, and only blames a tub or a puddle that the dog is
// in.
pub spec fn are_wind_ups_fresh(before: [Dog], after: [Dog], tick: Int) -> Bool {
  every number, dog in after {
    if dog.coat.wind_up is some(wind_up) and before.get(number)?.coat.wind_up != wind_up {
      wind_up.since == tick
        and (wind_up.cause, dog.place) is (:tub, :tub) | (:puddle, :puddle) | (:splash(_, _), _)
    }
  }
}

// Each dog gained just the drops that landed on it. If those took it past its limit, the one that
// did so has the credit.
pub spec fn are_wetted_by(before: [Dog], after: [Dog], landed: [Landing]) -> Bool {
  after.size == before.size and every number, dog in before {
    is_wetted_by(dog.coat, after[number].coat, splashes_on(number, landed))
  }
}

pub spec fn splashes_on(dog: Size, landed: [Landing]) -> [Landing] {
  landed.filter(landing => landing.target == :dog(dog))
}

pub spec fn is_wetted_by(before: Coat, after: Coat, splashes: [Landing]) -> Bool {
  after.limit == before.limit
    and after.wetness == before.wetness + splashes.size
    and if splashes.get(before.limit - before.wetness) is some(last_straw) {
      after.wind_up
        == WindUp { cause: :splash(last_straw.shake, last_straw.at), since: last_straw.tick }
    } else {
      after.wind_up == before.wind_up
    }
}

pub proof fn wettings_add_up(
  before: [Dog],
  between: [Dog],
  after: [Dog],
  earlier: [Landing],
  later: [Landing],
) {
  require are_wetted_by(before, between, earlier) and are_wetted_by(between, after, later)
  claim are_wetted_by(before, after, earlier + later)
}
