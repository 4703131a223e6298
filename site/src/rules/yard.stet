// The yard as time passes: dogs come in, soak and shake, and their drops fly.
import ./coat { WindUp }
import ./dog { Dog }
import ./geometry { Point, Shape, point }
import ./ledger { Landing, Ledger, Shake }
import ./plan {
  Booking, Plan, door, gate, gate_radius, hedge_radius, lawn, puddle_radius, towel_radius,
  tub_radius, umbrella_radius, yard_width,
}
import ./specs/credit { are_wetted_by, are_wind_ups_fresh, has_true_credits, wettings_add_up }
import ./specs/ending {
  drop_value, flight_left, is_nearer_the_end, landing_gains_no_value, leaves_eastward,
  shaking_loses_value, value_in_air, waiting_shortens_wind_ups, water_value,
}
import ./specs/paths {
  body_of, covers, drops_from, has_every_drop, has_flown, is_fair_flight, is_landing_of,
  positions_of, lists_everything, lists_nothing_else, lists_top_first, starts_at_edge,
}
import ./specs/wind_ups { are_dry_at_home, are_shakes_foretold, are_wind_ups_kept }
import ./spray { Drop, Target, Thing, course_of }

const elbow_room = 12

// A dog's number is its position in `dogs`, where it stays even once it has gone home.
pub data Yard {
  plan: Plan,
  tick: Int = 0,
  dogs: List<Dog> = [],
  umbrella: Point? = none,
  drops: List<Drop> = [],
  ledger: Ledger = Ledger(),
}

pub fn Yard.new(take plan: Plan) -> Yard { Yard { umbrella: plan.umbrella, plan } }

// A dog in a tub is as wide as the tub, so a drop that reaches its bath has reached the dog.
pub fn girth(dog: Dog) -> Int {
  if dog.place == :tub { tub_radius } else { dog.breed.radius }
}

// All that can stop a drop. Towels and puddles lie flat, and are part of the ground. Where two
// things overlap, the one that's drawn on top is listed first, and takes the drop.
pub fn Yard.things(self) -> List<Thing> {
  claim lists_everything(positions_of(self), result)
  claim lists_nothing_else(positions_of(self), result)
  claim lists_top_first(positions_of(self), result)
  claim every at in @plan.hedges {
    result.has(Thing { target: :hedge, shape: :disc(at, hedge_radius) })
  }

  var things = List<Thing>()
  for number, dog in reverse @dogs {
    // The dogs that are listed so far came in later, so only a held dog belongs ahead of them.
    invariant every thing in things { thing.target is :dog(other) and number <= other < @dogs.size }

    if dog.is_home() { continue }
    thing = Thing { target: :dog(number), shape: :disc(dog.at, girth(dog)) }
    if dog.place == :held { things.insert(0, thing) } else { things.push(thing) }
  }

  if @umbrella is some(at) {
    things.push(Thing { target: :umbrella, shape: :disc(at, umbrella_radius) })
  }

  for at in @plan.hedges {
    things.push(Thing { target: :hedge, shape: :disc(at, hedge_radius) })
  }

  for at in @plan.tubs {
    things.push(Thing { target: :tub, shape: :disc(at, tub_radius) })
  }

  for number, sheet in @plan.sheets {
    things.push(Thing { target: :sheet(number), shape: :inside(sheet) })
  }

  things.push(Thing { target: :fence, shape: :outside(lawn) })
  prove every number, dog in @dogs {
    dog.is_home() or things.has(Thing { target: :dog(number), shape: :disc(dog.at, girth(dog)) })
  }

  things
}

// The ground that's spoken for. A trotting dog has booked the spot that it's heading to.
fn Yard.taken_ground(self) -> List<Shape> {
  claim every at in @plan.hedges { result.has(:disc(at, hedge_radius)) }

  var taken = @things().filter(thing => thing.target is not :dog(_)).map(thing => thing.shape)
  taken.push(:disc(gate, gate_radius))
  for at in @plan.towels { taken.push(:disc(at, towel_radius)) }
  for dog in @dogs {
    match dog.place {
      :trotting(goal) => taken.push(:disc(goal, dog.breed.radius + elbow_room))
      :grass | :puddle => taken.push(:disc(dog.at, dog.breed.radius + elbow_room))
      :tub | :towel | :held | :home(_) => {}
    }
  }

  taken
}

// The closest point with room for a disc.
pub fn Yard.room_near(self, wanted: Point, radius: Int) -> Point {
  claim every hedge in @plan.hedges { not result.is_within(hedge_radius + radius, hedge) }

  center = lawn.shrunk(radius).nearest(wanted)
  if clear_of(@taken_ground(), center, radius) is some(at) { return at }

  // If the whole yard is full, dogs have to pile up, but not on a hedge.
  hedges = @plan.hedges.map(at => Shape.disc(at, hedge_radius))
  clear_of(hedges + [Shape.outside(lawn)], center, radius) else panic("hedges can't fill the yard")
}

// Tries wider and wider rings.
fn clear_of(taken: [Shape], center: Point, radius: Int) -> Point? {
  claim if result is some(at) { not taken.any(shape => shape.touches(at, radius)) }

  for distance in 0..yard_width by 4 {
    for degrees in 0..360 by 10 {
      at = center.along(F64(degrees).to_radians(), distance)
      if not taken.any(shape => shape.touches(at, radius)) { return at }
    }
  }

  none
}

pub fn Yard.is_puddle(self, at: Point) -> Bool {
  @plan.puddles.any(center => at.is_within(puddle_radius, center))
}

pub fn Yard.is_open(self) -> Bool {
  @tick < @plan.closing_tick and @dogs.count(dog => dog.is_home()) < @plan.bookings.size
}

// Closing stops the water, but a chain that has begun plays out.
pub fn Yard.is_over(self) -> Bool {
  not @is_open() and @drops.is_empty() and @dogs.all(dog => dog.coat.wind_up is none)
}

pub fn Yard.advance(edit self) {
  claim @tick == old @tick + 1

  // A dog comes in at the tick that it's booked for.
  claim if old @is_open() and @plan.bookings.any(booking => booking.due == old @tick) {
    @dogs.size > old @dogs.size
  }

  // A wind-up begins at this very tick, and runs its course before the dog shakes.
  claim are_wind_ups_fresh(old @dogs, @dogs, old @tick)
  claim are_wind_ups_kept(old @dogs, @dogs, old @tick)
  claim are_shakes_foretold(old self, self)

  // Drops meet things where they stand at the end of the tick, which is where they're drawn.
  claim every drop in old @drops {
    has_flown(positions_of(self), drop, @drops, @ledger.landings[old @ledger.landings.size..])
  }

  // These are what a Shift keeps true all day.
  claim if are_dry_at_home(old @dogs) { are_dry_at_home(@dogs) }
  claim if has_every_drop(old self) { has_every_drop(self) }
  claim if has_true_credits(old self) { has_true_credits(self) }
  claim every number, dog in @dogs {
    dog.place != :held or (old @dogs).get(number)?.place == :held
  }

  // After closing, each tick brings the end nearer, and a day that's over stays over.
  claim if old @is_over() {
    @is_over()
  } else if not old @is_open() {
    is_nearer_the_end(old self, self)
  }

  proof waiting_shortens_wind_ups(@dogs, @tick)
  if @is_open() { @tend_dogs() }
  @shake_dogs()
  @fly_drops()
  @tick += 1
}

// A tick as a forecast sees it. Nothing moves, the yard stays open, and only one dog splashes.
pub fn Yard.rehearse(edit self, splasher: Size) {
  for number, edit dog in @dogs {
    if dog.place is not :trotting(_) { dog.pass_tick(@tick) }
    if number != splasher { _ = dog.coat.shake(@tick) }
  }

  @shake_if_due(splasher)
  @fly_drops()
  @tick += 1
}

fn Yard.tend_dogs(edit self) {
  claim identical(self, Yard { ..old self, dogs: @dogs })
  claim @dogs.size == old @dogs.size + @plan.bookings.count(booking => booking.due == @tick)
  claim are_wind_ups_kept(old @dogs, @dogs, @tick)
  claim if are_dry_at_home(old @dogs) { are_dry_at_home(@dogs) }
  claim are_wind_ups_fresh(old @dogs, @dogs, @tick)
  claim if has_true_credits(old self) { has_true_credits(self) }
  claim every number, dog in @dogs {
    dog.place != :held or (old @dogs).get(number)?.place == :held
  }

  for booking in @plan.bookings.filter(booking => booking.due == @tick) { @admit(booking) }
  for number in 0..@dogs.size { @tend(number) }
}

fn Yard.admit(edit self, booking: Booking) {
  goal = @room_near(booking.puddle, booking.breed.radius)
  newcomer = Dog(booking.name, booking.breed, door, :trotting(goal), booking.is_brimming)
  @dogs.push(Dog { ..newcomer, arrived: @tick })
}

fn Yard.tend(edit self, number: Size) {
  at = @dogs[number].at
  if @dogs[number].place == :trotting(at) {
    @dogs[number].place = if @is_puddle(at) { :puddle } else { :grass }
  }

  @dogs[number].pass_tick(@tick)
}

// The drops that a dog throws from where it is.
pub fn spray_from(dog: Dog, count: Size, shake: Size) -> List<Drop> {
  claim result.size == count and every drop in result { drop.shake == shake }
  claim every drop in result { starts_at_edge(drop, body_of(dog)) }
  claim if count > 0 { leaves_eastward(result[0], body_of(dog)) }

  List.filled_by(count, nth => Drop {
    shake,
    course: course_of(nth, dog.at, girth(dog), dog.breed.reach),
  })
}

fn Yard.shake_dogs(edit self) {
  claim positions_of(self) == positions_of(old self)
  claim every number, dog in @dogs {
    dog.place == (old @dogs)[number].place
      and (dog.coat.wind_up is none or dog.coat == (old @dogs)[number].coat)
  }

  claim are_wind_ups_kept(old @dogs, @dogs, @tick)
  claim are_shakes_foretold(old self, self)
  claim every drop in old @drops { @drops.has(drop) }
  claim if are_dry_at_home(old @dogs) { are_dry_at_home(@dogs) }
  claim if has_every_drop(old self) { has_every_drop(self) }
  claim if has_true_credits(old self) { has_true_credits(self) }

  claim if old @dogs.any(dog => dog.coat.is_due(@tick)) {
    water_value(self) < water_value(old self)
  } else {
    identical(self, old self)
  }

  for number in 0..@dogs.size {
    invariant if (old @dogs)[..number].any(dog => dog.coat.is_due(@tick)) {
      water_value(self) < water_value(old self)
    } else {
      identical(self, old self)
    }

    @shake_if_due(number)
  }
}

fn Yard.shake_if_due(edit self, number: Size) {
  spec count = old @ledger.shakes.size

  // A shake is recorded just when it's due, with the dog's own wind-up and mud, and its drops bear
  // its number.
  claim @ledger.shakes.size == count + if old @dogs[number].coat.is_due(@tick) { 1 } else { 0 }
  claim if @ledger.shakes.get(count) is some(shake) {
    shake.dog == number
      and shake.at == @dogs[number].at
      and shake.is_muddy == (@dogs[number].need() == :tub)
      and shake.burst.wind_up == old @dogs[number].coat.wind_up
  }

  claim every i in old @drops.size..@drops.size {
    @drops[i].shake == count and starts_at_edge(@drops[i], body_of(@dogs[number]))
  }

  claim positions_of(self) == positions_of(old self)
  claim if has_every_drop(old self) { has_every_drop(self) }
  claim if has_true_credits(old self) { has_true_credits(self) }

  // This is why a chain can't go on for ever.
  claim if old @dogs[number].coat.is_due(@tick) {
    water_value(self) < water_value(old self)
  } else {
    identical(self, old self)
  }

  burst = @dogs[number].coat.shake(@tick) else return
  shaker = @dogs[number]
  shake = @ledger.add_shake(Shake { dog: number, at: shaker.at, burst, is_muddy: shaker.mud > 0 })
  thrown = spray_from(shaker, burst.drops, shake)
  proof shaking_loses_value(positions_of(old self).bodies, (old @dogs)[number], shaker, thrown)
  @drops.append(thrown)
}

fn Yard.fly_drops(edit self) {
  spec positions = positions_of(old self)
  spec count = old @ledger.landings.size
  claim positions_of(self) == positions and @ledger.landings.size >= count

  // Each drop flies on or lands on the first thing in its path, and nothing else lands.
  claim every drop in old @drops {
    has_flown(positions, drop, @drops, @ledger.landings[count..])
  }

  claim every landing in @ledger.landings[count..] {
    any drop in old @drops { is_landing_of(positions, drop, landing) }
  }

  claim every number, dog in @dogs { dog.place == (old @dogs)[number].place }
  claim are_wetted_by(old @dogs, @dogs, @ledger.landings[count..])
  claim are_wind_ups_fresh(old @dogs, @dogs, @tick)
  claim if are_dry_at_home(old @dogs) { are_dry_at_home(@dogs) }
  claim if has_every_drop(old self) { has_every_drop(self) }
  claim if has_true_credits(old self) { has_true_credits(self) }

  claim water_value(self) <= water_value(old self)
  claim if old @drops.is_empty() {
    identical(self, old self)
  } else {
    flight_left(@drops) < flight_left(old @drops)
  }

  if @drops.is_empty() { return }
  things = @things()
  for done, drop in replace(edit @drops, []) {
    invariant positions_of(self) == positions and @ledger.landings.size >= count
    invariant are_wetted_by(old @dogs, @dogs, @ledger.landings[count..])
    invariant every earlier in (old @drops)[..done] {
      has_flown(positions, earlier, @drops, @ledger.landings[count..])
    }

    invariant every landing in @ledger.landings[count..] {
      any earlier in old @drops { is_landing_of(positions, earlier, landing) }
    }

    invariant every shake: Size {
      drops_from(shake, @drops, @ledger.landings)
        == drops_from(shake, (old @drops)[..done], old @ledger.landings)
    }

    invariant water_value(self) + value_in_air(positions.bodies, (old @drops)[done..])
      <= water_value(old self)
    invariant flight_left(@drops) + done <= flight_left((old @drops)[..done])

    spec before = self
    spec landed = @ledger.landings.size
    @fly_drop(drop, things)
    proof wettings_add_up(
      old @dogs,
      before.dogs,
      @dogs,
      before.ledger.landings[count..],
      @ledger.landings[landed..],
    )
    prove @ledger.landings[count..] == before.ledger.landings[count..] + @ledger.landings[landed..]
  }
}

fn Yard.fly_drop(edit self, drop: Drop, things: [Thing]) {
  proved require lists_everything(positions_of(self), things)
  proved require lists_nothing_else(positions_of(self), things)
  proved require lists_top_first(positions_of(self), things)
  claim positions_of(self) == positions_of(old self)
  claim are_wetted_by(old @dogs, @dogs, @ledger.landings[old @ledger.landings.size..])
  claim if @drops == old @drops {
    any landing in @ledger.landings {
      @ledger.landings == old @ledger.landings + [landing]
        and is_landing_of(positions_of(self), drop, landing)
    }
  } else {
    @ledger.landings == old @ledger.landings and any moved in @drops {
      @drops == old @drops + [moved] and is_fair_flight(positions_of(self), drop, moved, none)
    }
  }

  claim water_value(self) <= water_value(old self) + drop_value(positions_of(self).bodies, drop)
  claim flight_left(@drops) < flight_left(old @drops) + flight_left([drop])

  var moved = copy drop
  hit = moved.fly(things)
  prove is_fair_flight(positions_of(self), drop, moved, hit)
  if hit is some(target) { @land(moved, target) } else { @drops.push(moved) }
}

fn Yard.land(edit self, drop: Drop, target: Target) {
  proved require target == :ground or covers(positions_of(self), target, drop.at())
  claim positions_of(self) == positions_of(old self)
  claim @ledger.landings
    == old @ledger.landings + [Landing { shake: drop.shake, target, at: drop.at(), tick: @tick }]

  // A drop wets only the dog that it struck. If that one was at its limit, this splash is credited.
  claim every number, before in old @dogs {
    if target != :dog(number) {
      identical(@dogs[number], before)
    } else if before.coat.wetness == before.coat.limit {
      @dogs[number].coat.wind_up == WindUp { cause: :splash(drop.shake, drop.at()), since: @tick }
    } else {
      @dogs[number].coat.wind_up == before.coat.wind_up
    }
  }

  claim if has_true_credits(old self) { has_true_credits(self) }
  claim water_value(self) <= water_value(old self) + drop_value(positions_of(self).bodies, drop)

  at = drop.at()
  @ledger.add_landing(Landing { shake: drop.shake, target, at, tick: @tick })
  if target is :dog(number) {
    @dogs[number].coat.add_drop(:splash(drop.shake, at), @tick)
    proof landing_gains_no_value(
      positions_of(old self).bodies,
      (old @dogs)[number],
      @dogs[number],
      drop,
    )
  }
}
