// Small yards for the tests of the rules.
import random
import ./dog { Breed, Dog }
import ./geometry { point }
import ./plan { Booking, Plan, sheet_at }
import ./shift { Move, Shift }
import ./yard { Yard }

pub const tub = point(300, 500)
pub const towel = point(500, 500)
pub const puddle = point(150, 320)

// Its one booking is never due, which keeps the yard open.
pub const small_plan = Plan {
  sheets: [sheet_at(600, 200)],
  tubs: [tub],
  towels: [towel],
  puddles: [puddle],
  bookings: [Booking { name: "Godot", breed: :pug, due: -1, puddle }],
  closing_tick: 6000,
}

pub fn add_dog(edit yard: Yard, breed: Breed, x: Int, y: Int, wetness: Int = 0) {
  var added = Dog("Rex", breed, point(x, y), :grass)
  for _ in 0..wetness { added.coat.add_drop(:puddle, yard.tick) }
  yard.dogs.push(added)
}

pub fn run(edit yard: Yard, ticks: Int) {
  for _ in 0..ticks { yard.advance() }
}

// Now and then, a move at random.
pub fn fidget(shift: Shift, edit rng: random.Rng) -> Move? {
  match rng.below(60) {
    0 => :grab(try rng.choice(shift.items()))
    1 => :carry(point(rng.below(1100) - 70, rng.below(800) - 80))
    2 => :carry(try rng.choice(shift.yard.plan.tubs + shift.yard.plan.puddles))
    3 => :release
    else => none
  }
}
