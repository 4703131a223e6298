// A shift is a day in the yard with the player's hand in it.
import ./dog { Dog, Need }
import ./geometry { Point }
import ./plan { Plan, gate, gate_radius, lawn, tub_radius, umbrella_radius }
import ./specs/credit { are_wind_ups_fresh, has_true_credits }
import ./specs/ending { flight_left, is_nearer_the_end, water_value, wind_up_left }
import ./specs/paths { has_every_drop }
import ./specs/wind_ups { are_dry_at_home, are_shakes_foretold }
import ./yard { Yard, girth }

// How far the hand may miss by, in picking a thing up or putting a dog somewhere.
pub const slack = 16

pub type Item = dog(Size) | umbrella
pub type Move = grab(Item) | carry(Point) | release

pub type Shift { pub readonly yard: Yard, pub readonly held: Item? }
  // These hold all day, whatever the hand does.
  claim are_dry_at_home(@yard.dogs)
  claim has_every_drop(@yard)
  claim has_true_credits(@yard)
  claim @held is none or @yard.tick < @yard.plan.closing_tick
  claim every number, dog in @yard.dogs { dog.place != :held or @held == Item.dog(number) }

pub fn Shift.new(take plan: Plan) -> Shift { Shift { yard: Yard(plan), held: none } }

pub fn Shift.items(self) -> List<Item> {
  var items = List<Item>()
  for number, dog in @yard.dogs {
    if not dog.is_home() { items.push(:dog(number)) }
  }

  if @yard.umbrella is not none { items.push(:umbrella) }
  items
}

pub fn Shift.position_of(self, item: Item) -> Point {
  match item {
    :dog(number) => @yard.dogs[number].at
    :umbrella => @yard.umbrella else panic("this day has no umbrella")
  }
}

pub fn Shift.radius_of(self, item: Item) -> Int {
  match item {
    :dog(number) => girth(@yard.dogs[number])
    :umbrella => umbrella_radius
  }
}

// A move that makes no sense, such as a grab with a full hand, does nothing.
pub fn Shift.apply(edit self, move: Move) {
  // Nothing that the hand does can wet or dry a dog, or start, stop or take credit for a shake.
  claim @yard.dogs.size == old @yard.dogs.size and identical(@yard.ledger, old @yard.ledger)
  claim every number, before in old @yard.dogs { identical(@yard.dogs[number].coat, before.coat) }

  // Nor can it touch the clock, or a drop in the air, or keep a chain going after closing time.
  claim identical(@yard, Yard { ..old @yard, dogs: @yard.dogs, umbrella: @yard.umbrella })
  claim if old @yard.tick >= @yard.plan.closing_tick { identical(self, old self) }

  if not @yard.is_open() { return }
  match move {
    :grab(item) => @grab(item)
    :carry(to) => @carry(to)
    :release => @release()
  }
}

fn Shift.grab(edit self, item: Item) {
  proved require @yard.is_open()

  if @held is not none or not @items().has(item) { return }
  @held = item
  if item is :dog(number) { @yard.dogs[number].place = :held }
}

fn Shift.carry(edit self, to: Point) {
  match @held {
    some(:dog(number)) => {
      edit carried = @yard.dogs[number]
      carried.at = lawn.shrunk(carried.breed.radius).nearest(to)
    }
    // The umbrella slides round things, so that it can't be put over a dog like a lid.
    some(:umbrella) => {
      @yard.umbrella = none
      @yard.umbrella = @yard.room_near(to, umbrella_radius)
    }
    none => {}
  }
}

fn Shift.release(edit self) {
  if @held.take() is some(:dog(number)) { @yard.dogs[number] = set_down(@yard, @yard.dogs[number]) }
}

// The dog as it would be if it were let go now.
pub fn set_down(yard: Yard, dog: Dog) -> Dog {
  claim identical(result.coat, dog.coat)
  claim result.is_home() == (is_at_gate(dog) and dog.mud == 0 and dog.coat.wetness == 0)

  if is_at_gate(dog) and dog.need() == :gate {
    return Dog { ..dog, at: gate, place: :home(yard.tick) }
  }

  if vacancy(yard, dog.at) is some(at) {
    return Dog { ..dog, at, place: if yard.plan.tubs.has(at) { :tub } else { :towel } }
  }

  at = yard.room_near(dog.at, dog.breed.radius)
  Dog { ..dog, at, place: if yard.is_puddle(at) { :puddle } else { :grass } }
}

pub fn is_at_gate(dog: Dog) -> Bool { dog.at.is_within(gate_radius + slack, gate) }

// The places that meet a need and have no dog.
pub fn destinations(yard: Yard, need: Need) -> List<Point> {
  stations = match need {
    :tub => yard.plan.tubs
    :towel => yard.plan.towels
    :gate => [gate]
  }

  stations.filter(at => not yard.dogs.any(dog => dog.at == at and dog.place is :tub | :towel))
}

// The closest free tub or towel that's in reach. The player may have laid them side by side.
fn vacancy(yard: Yard, near: Point) -> Point? {
  (destinations(yard, :tub) + destinations(yard, :towel))
    .filter(at => near.is_within(tub_radius + slack, at))
    .min_by(at => near.squared_distance(at))
}

pub fn Shift.advance(edit self) {
  claim @yard.tick == old @yard.tick + 1 and Yard.advance.calls.size == 1
  claim are_wind_ups_fresh(old @yard.dogs, @yard.dogs, old @yard.tick)
  claim are_shakes_foretold(old @yard, @yard)
  claim if old @yard.tick >= @yard.plan.closing_tick and not old @yard.is_over() {
    is_nearer_the_end(old @yard, @yard)
  }

  // A dog wriggles out of the hand to shake, and the hand lets go at closing time.
  wriggles = @held is some(:dog(number)) and @yard.dogs[number].coat.is_due(@yard.tick)
  if wriggles or @yard.tick + 1 >= @yard.plan.closing_tick { @release() }
  @yard.advance()
}

// Lets the rest of the day pass. It always ends, wherever the hand has left the dogs.
pub fn Shift.play_out(edit self) {
  claim terminates
  claim @yard.is_over()

  while not @yard.is_over() {
    decreases (
      max(@yard.plan.closing_tick - @yard.tick, 0),
      water_value(@yard),
      flight_left(@yard.drops),
      wind_up_left(@yard.dogs, @yard.tick),
    )

    @advance()
  }
}
