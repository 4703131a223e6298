// What "the first thing in its path" means, for the yard's claims. It says where things are without
// `Yard.things`, `girth` or `Shape`, so that it can't share a slip with them.
import ../dog { Dog }
import ../geometry { Point }
import ../plan { Plan, lawn, tub_radius, umbrella_radius }
import ../spray { Target }
import ../yard { Yard }

pub spec data Body { center: Point, radius: Int, is_home: Bool }

pub spec fn body_of(dog: Dog) -> Body {
  radius = if dog.place is :tub { tub_radius } else { dog.breed.radius }
  Body { center: dog.at, radius, is_home: dog.place is :home(_) }
}

// Where everything stands.
pub spec data Layout { plan: Plan, umbrella: Point?, bodies: [Body] }

pub spec fn layout_of(yard: Yard) -> Layout {
  Layout { plan: yard.plan, umbrella: yard.umbrella, bodies: yard.dogs.map(body_of) }
}

pub spec fn is_near(at: Point, center: Point, radius: Int) -> Bool {
  (at.x - center.x) * (at.x - center.x) + (at.y - center.y) * (at.y - center.y) <= radius * radius
}

pub spec fn covers(layout: Layout, target: Target, at: Point) -> Bool {
  match target {
    :dog(number) => layout.bodies.get(number) is some(body)
      and not body.is_home
      and is_near(at, body.center, body.radius)
    :sheet(number) => layout.plan.sheets.get(number) is some(sheet)
      and sheet.left <= at.x <= sheet.right
      and sheet.top <= at.y <= sheet.bottom
    :umbrella => layout.umbrella is some(center) and is_near(at, center, umbrella_radius)
    :tub => any center in layout.plan.tubs { is_near(at, center, tub_radius) }
    :fence => at.x < lawn.left or at.x > lawn.right or at.y < lawn.top or at.y > lawn.bottom
    :ground => false
  }
}
