import ./dog { Breed }
import ./geometry { Rect }
import ./plan { tub_radius }

fn eastward() -> Drop {
  Drop { shake: 0, course: Course { from: point(0, 0), to: point(300, 0) } }
}

fn thin_sheet(x: Int) -> Thing {
  Thing { target: :sheet(0), shape: :inside(Rect { left: x, top: -50, right: x, bottom: 50 }) }
}

fn dog_at(x: Int) -> Thing { Thing { target: :dog(1), shape: :disc(point(x, 0), 20) } }

test "a drop lands on the nearer of two things, in whichever order they're listed" {
  things = each([thin_sheet(200), dog_at(100)], [dog_at(100), thin_sheet(200)])
  var drop = eastward()
  expect drop.fly(things, ticks: flight_ticks) == Target.dog(1)
  expect drop.at() == point(80, 0)
}

test "a drop at full speed can't pass through a sheet that's one unit thick" {
  x = each(0..=30)
  var drop = eastward()
  expect drop.fly([thin_sheet(x)], ticks: 3) == Target.sheet(0)
  expect drop.at() == point(x, 0)
}

test "a dog that's moved in front of a flying drop catches it, and one behind it doesn't" {
  var drop = eastward()
  expect drop.fly([], ticks: 10) is none
  expect drop.fly([dog_at(50)]) is none
  expect drop.fly([dog_at(250)], ticks: flight_ticks) == Target.dog(1)
}

test "a drop that meets nothing falls at the end of its course" {
  var drop = eastward()
  expect drop.fly([thin_sheet(301)], ticks: flight_ticks) == Target.ground
  expect drop.at() == point(300, 0)
}

test "no drop strikes the dog that threw it" (nth: u8, radius: u8) {
  var drop = Drop { shake: 0, course: course_of(nth, point(0, 0), radius, 200) }
  thrower = Thing { target: :dog(0), shape: :disc(point(0, 0), radius) }
  expect drop.fly([thrower], ticks: flight_ticks) == Target.ground
}

test "a drop flies straight out, a golden angle round from the last, and as far as the dog throws" {
  breed = each(Breed.all)
  center = point(300, 200)
  for radius in [breed.radius, tub_radius] {
    for nth in 0..377 {
      (angle, percent) = (F64(nth) * 2.399963, 100 - nth * 37 % 46)
      expect course_of(nth, center, radius, breed.reach) == Course {
        from: center.along(angle, radius + 2),
        to: center.along(angle, radius + 2 + breed.reach * percent / 100),
      }
    }
  }
}
