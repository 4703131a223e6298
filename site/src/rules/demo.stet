// The accident on the title screen, which the real rules play out.
import ./dog { Breed, Dog, Place }
import ./geometry { Point, point }
import ./plan { Plan, sheet_at }
import ./yard { Yard }

pub const demo_ticks = 540

// Every dog is exactly at its limit, and the first gets one drop more.
pub fn demo_yard() -> Yard {
  (tub, towel) = (point(210, 330), point(745, 345))
  var staged = Yard(Plan {
    sheets: List.filled_by(4, n => sheet_at(210 + n * 180, 120 + n % 2 * 14))
      + List.filled_by(4, n => sheet_at(190 + n * 190, 520 - n % 2 * 14)),
    tubs: [tub],
    towels: [towel],
    closing_tick: 0,
  })

  staged.dogs = [
    full_dog(:retriever, tub, :tub),
    full_dog(:corgi, point(330, 290), :grass),
    Dog { ..full_dog(:dalmatian, point(425, 365), :grass), mud: Breed.dalmatian.wash_ticks },
    full_dog(:poodle, point(540, 335), :grass),
    Dog { ..full_dog(:sheepdog, point(645, 275), :grass), mud: Breed.sheepdog.wash_ticks },
    full_dog(:pug, towel, :towel),
  ]
  staged.dogs[0].coat.add_drop(:tub, 0)
  staged
}

fn full_dog(breed: Breed, at: Point, place: Place) -> Dog {
  var full = Dog { ..Dog(breed.name, breed, at, place), mud: 0 }
  for _ in 0..breed.limit { full.coat.add_drop(:tub, 0) }
  full
}

test "one chain takes in every dog, and ends before the demo starts again" {
  var staged = demo_yard()
  for _ in 0..demo_ticks { staged.advance() }
  expect staged.is_over() and staged.ledger.chains().size == 1
  expect Set.of(staged.ledger.shakes.map(shake => shake.dog)).size == 6
}
