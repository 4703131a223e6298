// Skipping ahead lets a wait's ticks pass all at once, so the day goes just as it would have.
import ./dog { Dog }
import ./shift { Shift }
import ./yard { Yard }

// A dog always winds up visibly, so no tick of a wind-up can be skipped.
pub fn can_skip(shift: Shift) -> Bool {
  shift.held is none
    and shift.yard.is_open()
    and shift.yard.dogs.all(dog => dog.coat.wind_up is none)
    and has_wait(shift.yard)
}

fn has_wait(yard: Yard) -> Bool {
  yard.plan.bookings.any(booking => booking.due >= yard.tick) or yard.dogs.any(is_being_groomed)
}

fn is_being_groomed(dog: Dog) -> Bool {
  (dog.place == :tub and dog.mud > 0) or (dog.place == :towel and dog.coat.wetness > 0)
}

// Stops once a dog has come in, become clean or dry, or passed its limit, or at closing time.
pub fn skip_wait(edit shift: Shift) {
  spec start = old shift.yard

  // Skipped time is time that was waited, and nothing else changes.
  claim identical(shift, after_waiting(old shift, shift.yard.tick - start.tick))

  // The button is dimmed just when a press does nothing.
  claim if can_skip(old shift) { shift.yard.tick > start.tick } else { identical(shift, old shift) }

  // It never goes past closing time, or the tick in which the next dog comes in.
  claim shift.yard.tick <= max(start.tick, start.plan.closing_tick)
  claim every booking in start.plan.bookings {
    booking.due < start.tick or shift.yard.tick <= booking.due + 1
  }

  // No wind-up is cut short, no dog shakes unseen, and a new wind-up has only just begun.
  claim if start.dogs.any(dog => dog.coat.wetness > dog.coat.limit) { identical(shift, old shift) }
  claim shift.yard.ledger.shakes == start.ledger.shakes
  claim every dog in shift.yard.dogs {
    if dog.coat.wind_up is some(wind_up) and shift.yard.tick > start.tick {
      wind_up.since == shift.yard.tick - 1
    }
  }

  while can_skip(shift) {
    invariant identical(shift, after_waiting(old shift, shift.yard.tick - start.tick))
    invariant shift.yard.tick >= start.tick and shift.yard.ledger.shakes == start.ledger.shakes
    invariant every booking in start.plan.bookings {
      booking.due < start.tick or shift.yard.tick <= booking.due
    }

    before = shift.yard.dogs.map(is_being_groomed)
    shift.advance()
    if shift.yard.dogs.size > before.size { return }
    for number, dog in shift.yard.dogs {
      if before[number] and not is_being_groomed(dog) { return }
    }
  }
}

spec fn after_waiting(shift: Shift, ticks: Int) -> Shift {
  if ticks <= 0 { shift } else { a_tick_later(after_waiting(shift, ticks - 1)) }
}

// A spec function can't call one that edits its argument.
fn a_tick_later(shift: Shift) -> Shift {
  var later = shift
  later.advance()
  later
}
