import random
import ./week { Day }

test "gear that's let go over something stands on the nearest clear ground" {
  taken = fixtures(Day.monday.plan()) + [Gear.towel.shape(point(660, 320))]
  (wanted, expected) = each(
    (point(860, 540), point(860, 540)),
    (point(450, 130), point(450, 205)),  // A sheet ends at 158.
    // The puddle ends at 307, where a tub at (353, 320) would touch.
    (point(235, 320), point(353, 319)),
    (point(660, 330), point(660, 413)),  // The towel ends at 366.
    (point(40, 270), point(66, 209)),    // The entrance begins at 256.
    (point(890, 340), point(890, 431)),  // The gate's paving ends at 384.
    (point(2000, 2000), point(894, 574)),
  )
  expect clear_ground(:tub, wanted, taken) == expected
}

test "the search finds ground as near as trying every point does" {
  set_time_limit(120s)
  var rng = random.new(each(1..=24)), taken = fixtures(Day.friday.plan())
  for _ in 0..rng.below(16) {
    taken.push(Gear.all[rng.below(4)].shape(point(rng.below(960), rng.below(640))))
  }

  (gear, wanted) = (Gear.all[rng.below(4)], point(rng.below(1100) - 70, rng.below(800) - 80))
  var least: Int? = none
  for x in 0..960 {
    for y in 0..640 {
      distance = point(x, y).squared_distance(wanted)
      is_nearer = least is none or (least is some(known) and distance < known)
      if is_nearer and fits(gear.shape(point(x, y)), taken) { least = distance }
    }
  }

  expect clear_ground(gear, wanted, taken).map(at => at.squared_distance(wanted)) == least
}

test "a gap with no room to spare is found, and a full yard has none" {
  walls = [
    Shape.inside(rect_around(point(0, 320), 500, 320)),
    :inside(rect_around(point(960, 320), each(366, 367), 320)),
  ]
  is_full = walls[1].has(point(593, 320))
  expect clear_ground(:tub, point(100, 100), walls)
    == if is_full { none } else { some(point(547, 100)) }
}

test "any gear fits in any bay, whatever is in the others" {
  expect free_bays([]).size == 54
  for at in bays {
    others = bays.filter(other => other != at).map(other => Gear.towel.shape(other))
    expect Gear.all.all(gear => fits(gear.shape(at), others))
  }
}
