// What the hand can pick up, in one form for a morning's gear and for a day's dogs and umbrella.
import ./geometry { Point }
import ./layout { Layout }
import ./nudge { nudge_goal }
import ./shift { Item, Move, Shift, slack }

// A layout's piece, by its number, or a shift's item.
pub type Movable = piece(Size) | item(Item)

// What the hand does with one. A nudge is one press of an arrow.
pub type Motion = grab | carry(Point) | nudge(east: Int, south: Int) | release

pub fn Motion.to_move(self, shift: Shift, item: Item) -> Move {
  match self {
    :grab => :grab(item)
    :carry(to) => :carry(to)
    :nudge(east, south) => :carry(nudge_goal(shift, item, east, south))
    :release => :release
  }
}

data Outline { movable: Movable, center: Point, radius: Int }

pub type Movables { outlines: List<Outline>, pub readonly held: Movable? }

pub fn Movables.in_shift(shift: Shift) -> Movables {
  outlines = shift.items().map(item => Outline {
    movable: :item(item),
    center: shift.position_of(item),
    radius: shift.radius_of(item),
  })

  Movables { outlines, held: shift.held.map(item => Movable.item(item)) }
}

// There's no layout once its lease has gone.
pub fn Movables.in_layout(layout: Layout?, carried: Size?) -> Movables {
  var outlines = List<Outline>()
  if layout is some(laid) {
    for number, piece in laid.pieces {
      outlines.push(Outline {
        movable: :piece(number),
        center: piece.at,
        radius: piece.gear.radius,
      })
    }
  }

  Movables { outlines, held: carried.map(number => Movable.piece(number)) }
}

// In the order that the keys choose them.
pub fn Movables.all(self) -> List<Movable> { @outlines.map(outline => outline.movable) }

// What a press at this point would pick up.
pub fn Movables.under(self, at: Point) -> Movable? {
  @outlines
    .filter(outline => at.is_within(outline.radius + slack, outline.center))
    .min_by(outline => at.squared_distance(outline.center))?.movable
}

// It's none for a dog that has gone home.
pub fn Movables.center_of(self, movable: Movable) -> Point? {
  @outlines.first_where(outline => outline.movable == movable)?.center
}
