import ./dog { Place }
import ./geometry { point }
import ./movables { Movables }
import ./plan { Booking }
import ./scenes { puddle, small_plan, towel, tub }

// Two pugs have just come in.
fn two_pugs() -> Shift {
  bookings = List.filled(2, Booking { name: "Rex", breed: :pug, due: 0, puddle })
  var shift = Shift(Plan { ..small_plan, bookings, umbrella: point(800, 500) })
  shift.advance()
  shift
}

fn put(edit shift: Shift, item: Item, at: Point, ticks: Int = 0) {
  for move in [Move.grab(item), :carry(at), :release] { shift.apply(move) }
  for _ in 0..ticks { shift.advance() }
}

test "the gate takes a dog only once it has been in the tub and on the towel" {
  var shift = two_pugs()
  for station in [tub, towel] {
    put(edit shift, :dog(0), gate)
    expect shift.yard.dogs[0].place == :grass
    put(edit shift, :dog(0), station, ticks: 180)
  }

  put(edit shift, :dog(0), gate)
  expect shift.yard.dogs[0].is_home()
  shift.apply(:grab(:dog(0)))
  expect shift.held is none and Movables.in_shift(shift).under(gate) is none
}

test "a tub holds one dog, and the second is put down beside it" {
  var shift = two_pugs()
  for number in 0..2 { put(edit shift, :dog(number), tub) }
  expect shift.yard.dogs.map(dog => dog.place) == [Place.tub, :grass]
  expect shift.yard.dogs[1].at.is_within(80, tub) and not shift.yard.dogs[1].at.is_within(74, tub)
}

test "a dog that's in reach of a tub and a towel goes to the nearer" {
  (offset, place) = each((44, Place.tub), (50, Place.towel))
  var shift = Shift(Plan { ..two_pugs().yard.plan, towels: [point(tub.x + 93, tub.y)] })
  shift.advance()
  put(edit shift, :dog(0), point(tub.x + offset, tub.y))
  expect shift.yard.dogs[0].place == place
}

test "a dog can't be left on a sheet or over the fence" (x: i16, y: i16) {
  var shift = two_pugs()
  put(edit shift, :dog(0), point(600 + Int(x), 200 + Int(y)))
  at = shift.yard.dogs[0].at
  expect lawn.shrunk(28).has(at) and not at.is_within(28, small_plan.sheets[0].nearest(at))
}

test "a dog that's carried through its wind-up wriggles free, and shakes where it lands" {
  var shift = two_pugs()
  put(edit shift, :dog(0), tub)
  while shift.yard.dogs[0].coat.wind_up is none { shift.advance() }
  shift.apply(:grab(:dog(0)))
  shift.apply(:carry(point(800, 100)))
  for _ in 0..90 { shift.advance() }
  expect shift.held is none and shift.yard.ledger.shakes.map(shake => shake.at) == [point(800, 100)]
}

test "the umbrella can't be put over a dog" {
  var shift = two_pugs()
  put(edit shift, :dog(0), point(400, 300))
  put(edit shift, :umbrella, point(400, 300))
  expect not shift.position_of(:umbrella).is_within(28 + 44, point(400, 300))
}

test "once the yard is open, a tub, a towel or a hedge can't be picked up" {
  var shift = Shift(Plan { ..small_plan, hedges: [point(800, 500)] })
  expect [tub, towel, point(800, 500)].all(at => Movables.in_shift(shift).under(at) is none)

  // A move can only name a dog or an umbrella, and this yard has neither.
  for item in [Item.dog(0), :umbrella] { put(edit shift, item, point(700, 400)) }
  expect shift.yard == Yard(shift.yard.plan) and shift.yard.plan.tubs == [tub]
}

test "the hand holds one thing at a time, and nothing after closing" {
  var shift = two_pugs()
  shift.apply(:grab(:umbrella))
  shift.apply(:grab(:dog(1)))
  expect shift.held == Item.umbrella and shift.yard.dogs[1].place != :held
  while shift.yard.is_open() { shift.advance() }
  shift.apply(:grab(:dog(1)))
  expect shift.held is none
}

test "no dog or umbrella is put down on a hedge, even in a full yard" (x: i8, y: i8) {
  (hedge, sheets) = (point(400, 200), each(small_plan.sheets, [lawn]))
  var shift = Shift(Plan { ..two_pugs().yard.plan, sheets, hedges: [hedge, point(490, 200)] })
  shift.advance()
  for item in [Item.dog(0), :umbrella] {
    put(edit shift, item, point(hedge.x + Int(x), hedge.y + Int(y)))
    for at in shift.yard.plan.hedges {
      expect not shift.position_of(item).is_within(44 + shift.radius_of(item), at)
    }
  }
}
