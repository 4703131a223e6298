import ./geometry { point }

fn sit(edit dog: Dog, ticks: Int) {
  for now in 0..ticks { dog.pass_tick(now) }
}

test "a dog that goes into the tub dry comes clean brimming, with two seconds to spare" {
  breed = each(Breed.all)
  var dog = Dog("Rex", breed, point(0, 0), :tub)
  sit(edit dog, breed.wash_ticks - 1)
  expect dog.need() == :tub
  sit(edit dog, 1)
  expect dog.need() == :towel and dog.coat.is_brimming()
  sit(edit dog, 120)
  expect dog.coat.wind_up is none
  sit(edit dog, 180)
  expect dog.coat.wind_up?.cause == Source.tub
}

test "a puddle soaks a dog past its limit without washing it" {
  var dog = Dog("Rex", :pug, point(0, 0), :puddle)
  sit(edit dog, 9 * 6 + 4 * 110)
  expect dog.coat.wetness == 13 and dog.coat.wind_up?.cause == Source.puddle and dog.mud == 180
}

test "only a towel dries a dog" {
  place = each(Place.grass, Place.held, Place.towel)
  var dog = Dog("Rex", :corgi, point(0, 0), place, is_brimming: true)
  sit(edit dog, 25 * 8)
  expect dog.coat.wetness == if place == :towel { 0 } else { 25 }
}

test "a tip needs the dog to be home within 25 seconds" {
  dog = Dog { ..Dog("Rex", :pug, point(0, 0), :grass), arrived: 100 }
  expect not dog.has_earned_tip()
  expect Dog { ..dog, place: :home(1600) }.has_earned_tip()
  expect not Dog { ..dog, place: :home(1601) }.has_earned_tip()
}
