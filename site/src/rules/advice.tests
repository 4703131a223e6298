import random
import ./scenes { add_dog, fidget, small_plan }
import ./shift { Shift }
import ./week { Day }

test "nobody is sent to a tub that's taken, and a wind-up comes before all else" {
  var day = Yard(small_plan)
  for _ in 0..2 { add_dog(edit day, :pug, 100, 100) }
  day.dogs[0].place = :puddle
  expect advice(day) == "Rex is muddy. Drag Rex to a tub."
  day.dogs[1].place = :tub
  expect advice(day) == "Rex is soaking up the puddle. Park Rex on the grass."
  day.dogs[0].place = :held
  expect advice(day).starts_with("Rex has to wait.")
  add_dog(edit day, :pug, 100, 100, wetness: 13)
  expect advice(day).starts_with("Rex is about to shake!")
}

test "all day, the advised dog is just the one whose name is in the advice" {
  set_time_limit(120s)
  var shift = Shift(each(Day.all).plan()), rng = random.new(1)
  while not shift.yard.is_over() {
    if fidget(shift, edit rng) is some(move) { shift.apply(move) }
    shift.advance()
    words = advice(shift.yard)
    expect advised_dog(shift.yard) == shift.yard.dogs.find_where(dog => words.contains(dog.name))
  }
}
