// The state of a lease's morning. It follows the saved lease, whichever tab changes that.
import ./hand
import ./rules/bill { dollars }
import ./rules/forecast { Forecast, tub_forecast }
import ./rules/gear { Gear }
import ./rules/geometry { Point }
import ./rules/layout { Layout, Piece }
import ./rules/lease { Stamp }
import ./rules/movables { Motion }
import ./rules/nudge { nudged }
import ./rules/plan { lawn }
import ./saved

// A piece in the hand can pass over anything. Nothing is saved until it's let go.
pub data CarriedPiece { morning: Stamp, number: Size, at: Point }

var lifted: CarriedPiece? = none

// If another tab moves the lease on, the hand is empty.
pub live carried: CarriedPiece? = if @lifted?.morning == saved.lease?.stamp() {
  @lifted
} else {
  none
}

live saved_layout: Layout? = saved.lease.map(lease => lease.layout())

// It has the carried piece where that would stand.
pub live layout: Layout? = with_carried(@saved_layout, @carried)

// There's one while a tub is held, chosen or pointed at.
pub live outlook: Forecast? = if @layout is some(layout)
    and hand.focus is some(:piece(number))
    and layout.pieces[number].gear == :tub {
  tub_forecast(layout.plan(), layout.pieces[number].at)
} else {
  none
}

// What the shop last said.
pub var reply = ""

fn with_carried(before: Layout?, carried: CarriedPiece?) -> Layout? {
  var after = copy try before
  if carried is some(piece) { after.put(piece.number, piece.at) }
  after
}

pub fn start_afresh() {
  @lifted = none
  @reply = ""
}

// A motion that makes no sense, such as a grab with a full hand, does nothing.
pub fn move_piece(number: Size, motion: Motion) {
  stamp = saved.lease?.stamp() else return
  piece = @layout?.pieces[number] else return
  match (motion, @carried?.at) {
    (:grab, none) => hold(stamp, number, piece.at)
    (:carry(to), some(_)) => hold(stamp, number, within_fence(piece, to))
    (:nudge(east, south), some(at)) =>
      hold(stamp, number, within_fence(piece, nudged(at, east, south)))
    (:release, some(at)) => {
      @lifted = none
      _ = saved.change_morning((edit lease) => lease.put(number, at))
    }
    else => {}
  }
}

fn hold(stamp: Stamp, number: Size, at: Point) {
  @lifted = CarriedPiece { morning: stamp, number, at }
}

fn within_fence(piece: Piece, at: Point) -> Point { lawn.shrunk(piece.gear.radius).nearest(at) }

// A purchase is chosen, so that its tag shows where it is and the arrows can carry it.
pub fn buy(gear: Gear) {
  hand.put_down()
  refusal = saved.change_morning((edit lease) => lease.buy(gear)) else return
  if refusal is none { hand.choose_last() }
  noun = gear.title.lower_ascii()
  @reply = match refusal {
    none => "Your new {noun} is in the yard."
    some(:too_many) => "You can't own more than {gear.most.with_noun(noun, "{noun}s")}."
    some(:too_dear) => "You can't afford the {noun}, which costs {dollars(gear.price_cents)}."
  }
}
