// The second rule: each thrown drop lands on the first thing in its path.
import ./geometry { Point, Shape, point }
import ./heading { thrown_to }

pub const flight_ticks = 40

// Dogs and sheets go by their numbers. A drop that meets nothing falls on the ground.
pub type Target = dog(Size) | sheet(Size) | umbrella | hedge | tub | fence | ground

pub data Thing { target: Target, shape: Shape }

// A straight line of points, numbered from 0 at `from` to `steps()` at `to`.
pub data Course { from: Point, to: Point }

pub fn Course.steps(self) -> Int {
  max(1, max((@to.x - @from.x).abs(), (@to.y - @from.y).abs()))
}

pub fn Course.at(self, step: Int) -> Point {
  steps = @steps()
  point(@from.x + (@to.x - @from.x) * step / steps, @from.y + (@to.y - @from.y) * step / steps)
}

// Each point of a course touches the next, so a drop can't jump over anything, however thin.
pub proof fn course_has_no_gaps(course: Course, step: Int) {
  require 0 <= step < course.steps()
  claim course.at(0) == course.from and course.at(course.steps()) == course.to
  claim -1 <= course.at(step + 1).x - course.at(step).x <= 1
  claim -1 <= course.at(step + 1).y - course.at(step).y <= 1

  moves_by_one_at_most(course.to.x - course.from.x, step, course.steps())
  moves_by_one_at_most(course.to.y - course.from.y, step, course.steps())
}

proof fn moves_by_one_at_most(span: Int, step: Int, steps: Int) {
  require 0 <= step < steps and -steps <= span <= steps
  claim -1 <= span * (step + 1) / steps - span * step / steps <= 1
}

// The course of a shake's nth drop, which starts just clear of the dog. Nothing is random, so a
// forecast can be exact.
pub fn course_of(nth: Size, center: Point, radius: Size, reach: Size) -> Course {
  length = reach * (100 - nth * 37 % 46) / 100
  Course {
    from: thrown_to(nth, center, radius + 2),
    to: thrown_to(nth, center, radius + 2 + length),
  }
}

// `shake` is the number of the shake that threw the drop.
pub data Drop { shake: Size, course: Course, step: Int = 0, age: Int = 0 }

pub fn Drop.at(self) -> Point { @course.at(@step) }

// How far along its course the drop gets by an age. It slows as it goes.
pub fn Drop.step_at(self, age: Int) -> Int {
  left = max(flight_ticks - age, 0)
  @course.steps() - @course.steps() * left * left / (flight_ticks * flight_ticks)
}

spec fn is_clear(at: Point, things: [Thing]) -> Bool {
  every thing in things { not thing.shape.includes(at) }
}

// Flies for some ticks, and returns what the drop landed on, or none if it's still in the air.
pub fn Drop.fly(edit self, things: [Thing], ticks: Size = 1) -> Target? {
  claim @shake == old @shake and @course == old @course and @step >= old @step

  // It passed through nothing on the way.
  claim every passed in old @step..@step { is_clear(@course.at(passed), things) }

  // If something is where it stopped, it landed on the first such thing in the list. Otherwise it
  // falls at the end of its course.
  claim if is_clear(@at(), things) {
    result == if @step >= @course.steps() { some(Target.ground) } else { none }
  } else {
    any nth, thing in things {
      result == thing.target and thing.shape.includes(@at()) and is_clear(@at(), things[..nth])
    }
  }

  // No drop stays in the air for longer than a whole flight.
  claim @age == old @age + ticks and (result is not none or @age < flight_ticks)

  @age += ticks
  last_step = @step_at(@age)
  loop {
    at = @at()
    for thing in things {
      if thing.shape.has(at) { return thing.target }
    }

    if @step >= @course.steps() { return :ground }
    if @step >= last_step { return none }
    @step += 1
  }
}
