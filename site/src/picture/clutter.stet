// Finds room for words among the gauges, the rings and other words. Its points are the picture's.
import ../rules/geometry { Point, Rect, point, rect_around }
import ../rules/plan { yard_height, yard_width }
import ../rules/yard { Yard }
import ./brush { in_picture }
import ./gauges { gauges_for, ring_reach }

// A gauge's outline is outside its frame.
const gauge_outline = 3

// The most room that's left between a thing and its tag.
const widest_gap = 22

// Where a dog is.
data Spot { center: Point, radius: Int, has_ring: Bool }

// `taken` has the gauges, and the words that have been given room so far.
pub type Clutter { picture: Rect, taken: List<Rect>, spots: List<Spot> }

pub fn Clutter.new(yard: Yard, is_upright: Bool) -> Clutter {
  corner = in_picture(point(yard_width, yard_height), is_upright)
  Clutter {
    picture: Rect { left: 0, top: 0, right: corner.x, bottom: corner.y },
    taken: gauges_for(yard, is_upright).map(gauge => gauge.frame.shrunk(-gauge_outline)),
    spots: yard.dogs.filter(dog => not dog.is_home()).map(dog => Spot {
      center: in_picture(dog.at, is_upright),
      radius: dog.breed.radius,
      has_ring: dog.coat.wind_up is not none,
    }),
  }
}

// Gives words the nearest room that's clear of everything, if there is any.
pub fn Clutter.place(edit self, wanted: Rect) -> Rect {
  frame = nearest(wanted, yard_width, tried => @is_clear(tried)) else wanted
  @taken.push(frame)
  frame
}

// A tag goes nearer to its `owner` than to any other dog, or it would seem to be theirs. If there's
// no such room beside the owner, it goes on top, where it may cover part of a ring.
pub fn Clutter.place_tag(edit self, wanted: Rect, owner: Point, radius: Int) -> Rect {
  (reach, others) = (radius + widest_gap, @spots.filter(spot => spot.center != owner))
  beside = nearest(wanted, 2 * reach, tried => {
    is_within(tried, reach, owner)
      and not others.any(other => is_within(tried, other.radius + widest_gap, other.center))
      and @is_clear(tried)
  })

  on_top = rect_around(owner, (wanted.right - wanted.left) / 2, (wanted.bottom - wanted.top) / 2)
  frame = beside else nearest(on_top, yard_width, tried => @is_free(tried)) else wanted
  @taken.push(frame)
  frame
}

fn Clutter.is_clear(self, frame: Rect) -> Bool {
  @is_free(frame)
    and not @spots.any(
      spot => spot.has_ring and is_within(frame, spot.radius + ring_reach, spot.center)
    )
}

fn Clutter.is_free(self, frame: Rect) -> Bool {
  @picture.has(point(frame.left, frame.top))
    and @picture.has(point(frame.right, frame.bottom))
    and not @taken.any(other => frame.overlaps(other))
}

fn is_within(frame: Rect, distance: Int, at: Point) -> Bool {
  frame.nearest(at).is_within(distance, at)
}

// Moves a frame by more and more, in every direction, until it fits.
fn nearest(wanted: Rect, farthest: Int, fits: fn(Rect) -> Bool) -> Rect? {
  for distance in 0..farthest by 4 {
    for degrees in -90..270 by 15 {
      frame = wanted.moved(point(0, 0).along(F64(degrees).to_radians(), distance))
      if fits(frame) { return frame }
    }
  }

  none
}
