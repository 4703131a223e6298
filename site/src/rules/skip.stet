// Skipping ahead lets a wait's ticks pass all at once, so the day goes just as it would have.
import ./dog { Dog }
import ./shift { Shift }
import ./yard { Yard }

// A dog always winds up visibly, so no tick of a wind-up can be skipped.
pub fn can_skip(shift: Shift) -> Bool {
  shift.held is none
    and shift.yard.is_open()
    and shift.yard.dogs.all(dog => dog.coat.wind_up is none)
    and has_wait(shift.yard)
}

fn has_wait(yard: Yard) -> Bool {
  yard.plan.bookings.any(booking => booking.due >= yard.tick) or yard.dogs.any(is_being_groomed)
}

fn is_being_groomed(dog: Dog) -> Bool {
  (dog.place == :tub and dog.mud > 0) or (dog.place == :towel and dog.coat.wetness > 0)
}

// Stops once a dog has come in, become clean or dry, or passed its limit, or at closing time.
pub fn skip_wait(edit shift: Shift) {
  while can_skip(shift) {
    before = shift.yard.dogs.map(is_being_groomed)
    shift.advance()
    if shift.yard.dogs.size > before.size { return }
    for number, dog in shift.yard.dogs {
      if before[number] and not is_being_groomed(dog) { return }
    }
  }
}
