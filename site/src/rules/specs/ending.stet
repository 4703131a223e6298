// Why every chain ends once the water is off. Packed dogs can pass the same drops to and fro, so
// it isn't enough to count those. But each shake throws its first drop due east, beyond the dog's
// own east edge. We value water by how far west it is, so steeply that this one drop loses more
// than the rest can gain. Every shake then lowers the total, and no landing raises it.
import ../coat { wind_up_ticks }
import ../dog { Dog }
import ../spray { Drop, flight_ticks }
import ../yard { Yard }
import ./paths { Body, body_of, is_near, positions_of }

// This is more than the drops in any shake, since those are a Size.
const steepness = 1 << 57

spec fn steep(count: Int) -> Int {
  claim result >= 1

  if count <= 0 { 1 } else { steepness * steep(count - 1) }
}

spec fn east_edge(body: Body) -> Int { body.center.x + body.radius }

spec fn count_west_of(bodies: [Body], x: Int) -> Int { bodies.count(body => east_edge(body) < x) }

spec fn value_at(bodies: [Body], x: Int) -> Int {
  opaque

  claim 0 <= result <= steep(bodies.size) by { steep_rises(count_west_of(bodies, x), bodies.size) }

  steep(bodies.size) - steep(count_west_of(bodies, x))
}

pub spec fn coat_value(bodies: [Body], dog: Dog) -> Int {
  claim result >= 0

  dog.coat.wetness * value_at(bodies, east_edge(body_of(dog)))
}

// A drop that isn't flying east might land anywhere, so it has the highest value.
pub spec fn drop_value(bodies: [Body], drop: Drop) -> Int {
  claim 0 <= result <= steep(bodies.size)

  if flies_east(drop) { value_at(bodies, drop.course.from.x) } else { steep(bodies.size) }
}

spec fn flies_east(drop: Drop) -> Bool { drop.step >= 0 and drop.course.from.x <= drop.course.to.x }

pub spec fn leaves_eastward(drop: Drop, body: Body) -> Bool {
  flies_east(drop) and drop.course.from.x > east_edge(body)
}

pub spec fn value_in_air(bodies: [Body], drops: [Drop]) -> Int {
  claim result >= 0

  drops.sum(drop => drop_value(bodies, drop))
}

pub spec fn value_in_coats(bodies: [Body], dogs: [Dog]) -> Int {
  claim result >= 0

  dogs.sum(dog => coat_value(bodies, dog))
}

pub spec fn water_value(yard: Yard) -> Int {
  bodies = positions_of(yard).bodies
  value_in_coats(bodies, yard.dogs) + value_in_air(bodies, yard.drops)
}

pub spec fn flight_left(drops: [Drop]) -> Int {
  claim result >= drops.size

  drops.sum(drop => max(flight_ticks - drop.age, 1))
}

pub spec fn wind_up_left(dogs: [Dog], tick: Int) -> Int {
  claim result >= 0

  dogs.sum(dog => ticks_to_shake(dog, tick))
}

spec fn ticks_to_shake(dog: Dog, tick: Int) -> Int {
  if dog.coat.wind_up is some(wind_up) { max(wind_up.since + wind_up_ticks - tick, 0) } else { 0 }
}

// Between shakes the drops come down, and once they're down the next shake draws nearer.
pub spec fn is_nearer_the_end(before: Yard, after: Yard) -> Bool {
  if water_value(after) != water_value(before) {
    water_value(after) < water_value(before)
  } else if flight_left(after.drops) != flight_left(before.drops) {
    flight_left(after.drops) < flight_left(before.drops)
  } else {
    wind_up_left(after.dogs, after.tick) < wind_up_left(before.dogs, before.tick)
  }
}

pub proof fn shaking_loses_value(bodies: [Body], before: Dog, after: Dog, thrown: [Drop]) {
  require bodies.has(body_of(before)) and body_of(after) == body_of(before)
  require before.coat.wetness == after.coat.wetness + thrown.size
  require thrown.size > 0 and leaves_eastward(thrown[0], body_of(before))
  claim coat_value(bodies, after) + value_in_air(bodies, thrown) < coat_value(bodies, before)

  (edge, start) = (east_edge(body_of(before)), thrown[0].course.from.x)
  (most, here) = (steep(bodies.size), steep(count_west_of(bodies, edge)))
  steep_rises(count_west_of(bodies, edge) + 1, count_west_of(bodies, start))

  // The first drop starts east of one more dog, which is the one that threw it.
  prove drop_value(bodies, thrown[0]) <= most - steepness * here
  prove value_in_air(bodies, thrown[1..]) <= (thrown.size - 1) * most

  // No drop can gain more than `here`, and the first loses more than all of those gains.
  prove thrown.size * here < steepness * here
}

pub proof fn landing_gains_no_value(bodies: [Body], before: Dog, after: Dog, drop: Drop) {
  require is_near(drop.at(), before.at, body_of(before).radius)
    and body_of(after) == body_of(before)
  require after.coat.wetness == before.coat.wetness + 1
  claim coat_value(bodies, after) <= coat_value(bodies, before) + drop_value(bodies, drop)

  (edge, start) = (east_edge(body_of(before)), drop.course.from.x)
  if flies_east(drop) {
    prove drop.at().x <= edge
    steep_rises(count_west_of(bodies, start), count_west_of(bodies, edge))
  }
}

pub proof fn waiting_shortens_wind_ups(dogs: [Dog], tick: Int) {
  claim wind_up_left(dogs, tick + 1)
    == wind_up_left(dogs, tick) - dogs.count(dog => ticks_to_shake(dog, tick) > 0)
}

proof fn steep_rises(low: Int, high: Int) {
  require low <= high
  claim steep(low) <= steep(high)
  decreases high - low

  if low < high { steep_rises(low, high - 1) }
}
