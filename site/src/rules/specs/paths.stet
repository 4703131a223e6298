// What "the first thing in its path" means, for the yard's claims. It says where things are without
// `Yard.things`, `girth` or `Shape`, so that it can't share a slip with them.
import ../dog { Dog }
import ../geometry { Point }
import ../ledger { Landing }
import ../plan { Plan, hedge_radius, lawn, tub_radius, umbrella_radius }
import ../spray { Drop, Target, Thing }
import ../yard { Yard }

pub spec data Body { center: Point, radius: Int, is_home: Bool, is_held: Bool }

pub spec fn body_of(dog: Dog) -> Body {
  radius = if dog.place is :tub { tub_radius } else { dog.breed.radius }
  Body { center: dog.at, radius, is_home: dog.place is :home(_), is_held: dog.place is :held }
}

// Where everything stands at one tick.
pub spec data Positions { plan: Plan, umbrella: Point?, bodies: [Body] }

pub spec fn positions_of(yard: Yard) -> Positions {
  Positions { plan: yard.plan, umbrella: yard.umbrella, bodies: yard.dogs.map(body_of) }
}

pub spec fn is_near(at: Point, center: Point, radius: Int) -> Bool {
  (at.x - center.x) * (at.x - center.x) + (at.y - center.y) * (at.y - center.y) <= radius * radius
}

// It has yet to fly, and it's outside the dog, by at most three units.
pub spec fn starts_at_edge(drop: Drop, body: Body) -> Bool {
  drop.step == 0
    and not is_near(drop.course.from, body.center, body.radius)
    and is_near(drop.course.from, body.center, body.radius + 3)
}

pub spec fn covers(positions: Positions, target: Target, at: Point) -> Bool {
  match target {
    :dog(number) => positions.bodies.get(number) is some(body)
      and not body.is_home
      and is_near(at, body.center, body.radius)
    :sheet(number) => positions.plan.sheets.get(number) is some(sheet)
      and sheet.left <= at.x <= sheet.right
      and sheet.top <= at.y <= sheet.bottom
    :umbrella => positions.umbrella is some(center) and is_near(at, center, umbrella_radius)
    :hedge => any center in positions.plan.hedges { is_near(at, center, hedge_radius) }
    :tub => any center in positions.plan.tubs { is_near(at, center, tub_radius) }
    :fence => at.x < lawn.left or at.x > lawn.right or at.y < lawn.top or at.y > lawn.bottom
    :ground => false
  }
}

pub spec fn lists_everything(positions: Positions, things: [Thing]) -> Bool {
  every target: Target {
    every at: Point {
      if covers(positions, target, at) {
        any thing in things { thing.target == target and thing.shape.includes(at) }
      }
    }
  }
}

pub spec fn lists_nothing_else(positions: Positions, things: [Thing]) -> Bool {
  every thing in things {
    every at: Point {
      if thing.shape.includes(at) { covers(positions, thing.target, at) }
    }
  }
}

// The held dog is on top of the others, and of those the one that came in later.
pub spec fn is_on_top_of(positions: Positions, upper: Size, lower: Size) -> Bool {
  positions.bodies.get(lower)?.is_held == false
    and (positions.bodies.get(upper)?.is_held == true or upper > lower)
}

// Whether this dog, where it's in the way, shields the target. Any dog shields what isn't a dog.
pub spec fn shields(positions: Positions, dog: Size, target: Target) -> Bool {
  if target is :dog(other) { is_on_top_of(positions, dog, other) } else { true }
}

pub spec fn lists_top_first(positions: Positions, things: [Thing]) -> Bool {
  every later, thing in things {
    if thing.target is :dog(number) {
      every earlier in 0..later { not shields(positions, number, things[earlier].target) }
    }
  }
}

pub spec fn is_exposed(positions: Positions, target: Target, at: Point) -> Bool {
  every number: Size {
    not (covers(positions, :dog(number), at) and shields(positions, number, target))
  }
}

pub spec fn is_open_air(positions: Positions, at: Point) -> Bool {
  every target: Target { not covers(positions, target, at) }
}

// In going from `drop` to `moved`, it passed through nothing. If something is where it stopped,
// that's what it `hit`. The dog on top comes before another dog, and any dog before its tub or
// anything else. Otherwise it flies on, or falls at the end of its course.
pub spec fn is_fair_flight(positions: Positions, drop: Drop, moved: Drop, hit: Target?) -> Bool {
  opaque

  moved.shake == drop.shake
    and moved.course == drop.course
    and moved.step >= drop.step
    and every passed in drop.step..moved.step { is_open_air(positions, drop.course.at(passed)) }
    and match hit {
      none => is_open_air(positions, moved.at()) and moved.step < drop.course.steps()
      some(:ground) => is_open_air(positions, moved.at()) and moved.step >= drop.course.steps()
      some(target) =>
        covers(positions, target, moved.at()) and is_exposed(positions, target, moved.at())
    }
}

// After a fair flight, the drop is among those still `flying`, or among those that have `landed`.
pub spec fn has_flown(positions: Positions, drop: Drop, flying: [Drop], landed: [Landing]) -> Bool {
  any moved in flying { is_fair_flight(positions, drop, moved, none) }
    or any landing in landed { is_landing_of(positions, drop, landing) }
}

pub spec fn is_landing_of(positions: Positions, drop: Drop, landing: Landing) -> Bool {
  any moved: Drop {
    is_fair_flight(positions, drop, moved, landing.target)
      and landing.at == moved.at()
      and landing.shake == drop.shake
  }
}

// Each drop that a shake threw is either in the air or has landed, once.
pub spec fn has_every_drop(yard: Yard) -> Bool {
  every shake: Size {
    drops_from(shake, yard.drops, yard.ledger.landings)
      == (yard.ledger.shakes.get(shake)?.burst.drops else 0)
  }
}

pub spec fn drops_from(shake: Size, flying: [Drop], landed: [Landing]) -> Int {
  flying.count(drop => drop.shake == shake) + landed.count(landing => landing.shake == shake)
}
