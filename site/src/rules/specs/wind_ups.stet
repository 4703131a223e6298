// What "always winds up first" means for a whole yard. A coat keeps the rule by the times that it's
// told, so these say that it's told the true ones.
import ../coat { wind_up_ticks }
import ../dog { Dog }
import ../yard { Yard }

// Every shake since `before` ends a wind-up that the dog had then. No earlier one is rewritten.
pub spec fn are_shakes_foretold(before: Yard, after: Yard) -> Bool {
  count = before.ledger.shakes.size
  after.ledger.shakes.size >= count
    and after.ledger.shakes[..count] == before.ledger.shakes
    and every shake in after.ledger.shakes[count..] {
      before.dogs.get(shake.dog)?.coat.wind_up == shake.burst.wind_up
        and shake.burst.tick == before.tick
    }
}

// No wind-up is cut short, or changes its cause.
pub spec fn are_wind_ups_kept(before: [Dog], after: [Dog], tick: Int) -> Bool {
  after.size >= before.size and every number, dog in before {
    if dog.coat.wind_up is some(wind_up) and tick < wind_up.since + wind_up_ticks {
      after[number].coat.wind_up == wind_up
    }
  }
}

// A dog that has gone home isn't drawn, so it must never wind up.
pub spec fn are_dry_at_home(dogs: [Dog]) -> Bool {
  every dog in dogs { dog.place is not :home(_) or dog.coat.wetness == 0 }
}
