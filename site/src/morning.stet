// The state of a lease's morning. It follows the saved lease, whichever tab changes that.
import ./hand
import ./rules/bill { dollars }
import ./rules/forecast { Forecast, tub_forecast }
import ./rules/gear { Gear }
import ./rules/geometry { Point }
import ./rules/layout { Layout }
import ./rules/lease { Stamp }
import ./rules/plan { lawn }
import ./rules/shift { Item, Move }
import ./saved

// A piece in the hand can pass over anything. Nothing is saved until it's let go.
pub data CarriedPiece { morning: Stamp, number: Size, at: Point }

var lifted: CarriedPiece? = none

// If another tab moves the lease on, the hand is empty.
pub live carried: CarriedPiece? = if @lifted?.morning == saved.lease?.stamp() {
  @lifted
} else {
  none
}

live saved_layout: Layout? = saved.lease.map(lease => lease.layout())

// It has the carried piece where that would stand.
pub live layout: Layout? = with_carried(@saved_layout, @carried)

// There's one while a tub is held, chosen or pointed at.
pub live outlook: Forecast? = if @layout is some(layout)
    and hand.focus is some(:gear(number))
    and layout.pieces[number].gear == :tub {
  tub_forecast(layout.plan(), layout.pieces[number].at)
} else {
  none
}

// What the shop last said.
pub var reply = ""

fn with_carried(before: Layout?, carried: CarriedPiece?) -> Layout? {
  var after = copy try before
  if carried is some(piece) { after.put(piece.number, piece.at) }
  after
}

pub fn start_afresh() {
  @lifted = none
  @reply = ""
}

pub fn items() -> List<Item> {
  List.filled_by(@saved_layout?.pieces.size else 0, number => Item.gear(number))
}

pub fn item_at(at: Point) -> Item? { :gear(try @layout?.piece_at(at)) }

pub fn position_of(number: Size) -> Point {
  if @carried is some(carried) and carried.number == number { return carried.at }
  @layout?.pieces[number].at else panic("only a lease has gear")
}

pub fn make(move: Move) {
  stamp = saved.lease?.stamp() else return
  match (move, @carried) {
    (:grab(:gear(number)), none) => @lifted = CarriedPiece {
      morning: stamp,
      number,
      at: position_of(number),
    }
    (:carry(to), some(carried)) => {
      radius = @layout?.pieces[carried.number].gear.radius else return
      @lifted = CarriedPiece { ..carried, at: lawn.shrunk(radius).nearest(to) }
    }
    (:release, some(carried)) => {
      (number, at) = (carried.number, carried.at)
      @lifted = none
      _ = saved.change_morning((edit lease) => lease.put(number, at))
    }
    else => {}
  }
}

// A purchase is chosen, so that its tag shows where it is and the arrows can carry it.
pub fn buy(gear: Gear) {
  hand.put_down()
  refusal = saved.change_morning((edit lease) => lease.buy(gear)) else return
  if refusal is none { hand.choose(items().last()) }
  noun = gear.title.lower_ascii()
  @reply = match refusal {
    none => "Your new {noun} is in the yard."
    some(:too_many) => "You can't own more than {gear.most.with_noun(noun, "{noun}s")}."
    some(:too_dear) => "You can't afford the {noun}, which costs {dollars(gear.price_cents)}."
  }
}
