import ./dog { Breed }
import ./scenes { add_dog, puddle, run, small_plan }

test "a shake runs down a row of full dogs, and each is credited to the one before it" {
  var yard = Yard(small_plan)
  add_dog(edit yard, :sheepdog, 100, 100, wetness: 65)
  add_dog(edit yard, :sheepdog, 190, 100, wetness: 64)
  add_dog(edit yard, :pug, 270, 100, wetness: 12)
  run(edit yard, 400)

  expect yard.ledger.shakes.map(shake => shake.dog) == [0, 1, 2]
  expect yard.ledger.shakes.map(shake => shake.trigger()) == [none, some(0), some(1)]
  expect yard.ledger.chain_of == [0, 0, 0]
}

test "a dry dog soaks up a splash without shaking" {
  var yard = Yard(small_plan)
  add_dog(edit yard, :sheepdog, 100, 100, wetness: 65)
  add_dog(edit yard, :poodle, 190, 100)
  run(edit yard, 400)

  hits = yard.ledger.landings.count(landing => landing.target == :dog(1))
  expect hits > 0 and yard.dogs[1].coat.wetness == hits and yard.ledger.shakes.size == 1
}

test "of two dogs on one spot, the held one gets wet, or else the one that came in later" {
  (held, wetness) = each((some(0), [6, 0]), (some(1), [0, 6]), (none, [0, 6]))
  var yard = Yard(small_plan)
  for _ in 0..2 { add_dog(edit yard, :corgi, 500, 380) }
  add_dog(edit yard, :sheepdog, 400, 380, wetness: 65)
  if held is some(number) { yard.dogs[number].place = :held }
  run(edit yard, 200)

  expect yard.dogs[..2].map(dog => Int(dog.coat.wetness)) == wetness
}

test "a dog or the umbrella shields the sheet behind it" {
  shield = each("nothing", "dog", "umbrella")
  var yard = Yard(small_plan)
  add_dog(edit yard, :sheepdog, 400, 200, wetness: 65)
  if shield == "dog" { add_dog(edit yard, :retriever, 485, 200) }
  if shield == "umbrella" { yard.umbrella = point(490, 200) }
  run(edit yard, 200)

  expect yard.ledger.landings.size == 65 - 16
  expect yard.ledger.stains().is_empty() == (shield != "nothing")
}

test "dogs that come in together trot to the puddle, and don't sit on each other" {
  bookings = List.filled(3, Booking { name: "Rex", breed: :corgi, due: 5, puddle })
  var yard = Yard(Plan { ..small_plan, bookings })
  run(edit yard, 100)

  expect yard.dogs.count(dog => dog.place == :puddle and dog.arrived == 5) == 3
  for i in 0..3 {
    expect not yard.dogs[i].at.is_within(62, yard.dogs[(i + 1) % 3].at)
  }
}

test "a wind-up at closing time plays out before the day is over" {
  var yard = Yard(Plan { ..small_plan, closing_tick: 10 })
  add_dog(edit yard, :pug, 400, 200, wetness: 13)
  while not yard.is_over() { yard.advance() }
  expect yard.ledger.landings.size == 10
}

// The proof that a day ends doesn't say how soon. No day has more dogs than this.
test "twenty overflowing dogs in a heap are quiet within a minute of closing" {
  spacing = each(0, 1, 10, 30, 60)
  breeds =
    each(Breed.all.map(breed => breed), [Breed.pug], [Breed.sheepdog], [Breed.pug, Breed.sheepdog])
  var yard = Yard(Plan { closing_tick: 0 })
  for nth in 0..20 {
    breed = breeds[nth % breeds.size]
    add_dog(
      edit yard,
      breed,
      350 + nth % 5 * spacing,
      230 + nth / 5 * spacing,
      wetness: breed.limit + 1,
    )
  }

  run(edit yard, 3600)
  expect yard.is_over() and yard.ledger.shakes.size >= 20
}
