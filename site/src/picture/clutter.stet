// Finds room for words among the gauges, the rings and other words. Its points are the picture's.
import ../rules/geometry { Point, Rect, point }
import ../rules/plan { yard_height, yard_width }
import ../rules/yard { Yard }
import ./brush { in_picture }
import ./gauges { gauges_for, ring_extent }

// A gauge's outline is outside its frame.
const gauge_outline = 3

data Ring { center: Point, radius: Int }

// `taken` has the gauges, and the words that have been given room so far.
pub type Clutter { picture: Rect, taken: List<Rect>, rings: List<Ring> }

pub fn Clutter.new(yard: Yard, is_upright: Bool) -> Clutter {
  corner = in_picture(point(yard_width, yard_height), is_upright)
  Clutter {
    picture: Rect { left: 0, top: 0, right: corner.x, bottom: corner.y },
    taken: gauges_for(yard, is_upright).map(gauge => gauge.frame.shrunk(-gauge_outline)),
    rings: yard.dogs
      .filter(dog => dog.coat.wind_up is not none)
      .map(dog => Ring { center: in_picture(dog.at, is_upright), radius: ring_extent(dog) }),
  }
}

// Gives words the nearest room that's clear of everything, or else leaves them where they want to
// be.
pub fn Clutter.place(edit self, wanted: Rect) -> Rect {
  frame =
    nearest(wanted, yard_width, tried => @is_free(tried) and misses(tried, @rings)) else wanted
  @taken.push(frame)
  frame
}

fn Clutter.is_free(self, frame: Rect) -> Bool {
  @picture.has(point(frame.left, frame.top))
    and @picture.has(point(frame.right, frame.bottom))
    and not @taken.any(other => frame.overlaps(other))
}

fn misses(frame: Rect, rings: [Ring]) -> Bool {
  not rings.any(ring => frame.nearest(ring.center).is_within(ring.radius, ring.center))
}

// Moves a frame by more and more, in every direction, until it fits.
fn nearest(wanted: Rect, farthest: Int, fits: fn(Rect) -> Bool) -> Rect? {
  for distance in 0..farthest by 4 {
    for degrees in -90..270 by 15 {
      frame = wanted.moved(point(0, 0).along(F64(degrees).to_radians(), distance))
      if fits(frame) { return frame }
    }
  }

  none
}
