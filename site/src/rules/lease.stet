// A long lease: its days so far, its till and its gear. Money is in cents.
import json { Json }
import ./gear { Gear }
import ./geometry { Point, point }
import ./layout { Layout, Piece }
import ./lease_days { DayNumber, LeaseNumber, bare_plan }
import ./plan { yard_height, yard_width }
import ./week { Day }

const opening_cents = 3000
const daily_rise_cents = 1500

pub fn rent_for(day: DayNumber) -> Int { daily_rise_cents * day }

// Names one day of one lease.
pub data Stamp { id: Text, number: LeaseNumber, day: DayNumber }

// `id` tells a lease from an earlier one with the same number. `totals` has each day that counted.
pub type Lease {
  id: Text,
  pub readonly number: LeaseNumber,
  totals: List<i32>,
  pub readonly is_up: Bool,
  pub readonly till: Int,
  pieces: List<Piece>,
}
  // The till is $30, plus the counted days' totals, less rent paid and gear bought.
  claim @till
    == 3000
      + @totals.sum(total => Int(total))
      - rent_of_first(@totals.size - if @is_up { 1 } else { 0 })
      - (@pieces.sum(piece => piece.gear.price_cents) - 2 * 6000 - 5000)
  claim if @is_up { @totals.size > 0 } else { @till >= 0 }
  claim every gear in Gear.all {
    gear.given <= @pieces.count(piece => piece.gear == gear) <= gear.most
  }

pub Lease is Json

// $15 + $30 + $45, and so on.
spec fn rent_of_first(days: Int) -> Int { 750 * days * (days + 1) }

pub fn Lease.new(id: Str, number: LeaseNumber) -> Lease {
  claim result.till == 3000 and result.day() == 1 and not result.is_up

  monday = Day.monday.plan()
  pieces: List<Piece> = [
    Piece(:tub, monday.tubs[0]),
    Piece(:tub, monday.tubs[1]),
    Piece(:towel, monday.towels[0]),
  ]
  Lease { id, number, totals: [], is_up: false, till: opening_cents, pieces }
}

// The day that's next to be counted.
pub fn Lease.day(self) -> DayNumber { @totals.size + 1 }

pub fn Lease.days_paid(self) -> Int {
  @totals.size - if @is_up { 1 } else { 0 }
}

pub fn Lease.stamp(self) -> Stamp { Stamp { id: @id, number: @number, day: @day() } }

pub fn Lease.is_on(self, stamp: Stamp) -> Bool { not @is_up and @stamp() == stamp }

pub fn Lease.owned(self, gear: Gear) -> Size { @pieces.count(piece => piece.gear == gear) }

pub fn Lease.layout(self) -> Layout {
  // Nothing that the player has done changes the day's dogs or sheets.
  claim identical(result.site, bare_plan(@number, @day()))

  Layout(bare_plan(@number, @day()), @pieces)
}

pub fn Lease.put(edit self, number: Size, wanted: Point) {
  claim identical(self, Lease { ..old self, pieces: @pieces })

  var layout = @layout()
  layout.put(number, wanted)
  @pieces = layout.pieces
}

pub type Refusal = too_many | too_dear

// A purchase appears as near to the middle of the yard as it can.
pub fn Lease.buy(edit self, gear: Gear) -> Refusal? {
  claim result
    == if old @owned(gear) == gear.most {
      some(Refusal.too_many)
    } else if old @till < gear.price_cents {
      some(Refusal.too_dear)
    } else {
      none
    }

  claim if result is none {
    identical(self, Lease { ..old self, till: old @till - gear.price_cents, pieces: @pieces })
      and @owned(gear) == old @owned(gear) + 1
  } else {
    identical(self, old self)
  }

  if @owned(gear) == gear.most { return :too_many }
  if @till < gear.price_cents { return :too_dear }
  before = @layout()
  added = Piece(gear, point(yard_width / 2, yard_height / 2))
  var pieces = Layout(before.site, before.pieces + [added]).pieces
  pieces[@pieces.size].laid = pieces[@pieces.size].at
  prove pieces.map(piece => piece.gear) == @pieces.map(piece => piece.gear) + [gear]
  prove pieces.map(piece => piece.gear).sum(it => it.price_cents)
    == @pieces.map(piece => piece.gear).sum(it => it.price_cents) + gear.price_cents
  prove every kind: Gear {
    pieces.map(piece => piece.gear).count(it => it == kind)
      == @pieces.map(piece => piece.gear).count(it => it == kind) + if kind == gear { 1 } else { 0 }
  }

  @pieces = pieces
  @till -= gear.price_cents
  none
}

// Returns false if the lease isn't on that day.
pub fn Lease.count(edit self, stamp: Stamp, total: i32) -> Bool {
  claim result == old @is_on(stamp)
  claim if result {
    (takings, rent) = (old @till + total, 1500 * stamp.day)
    @totals == old @totals + [total]
      and @is_up == (takings < rent)
      and @till == if takings < rent { takings } else { takings - rent }
  } else {
    identical(self, old self)
  }

  // No day can count twice.
  claim not @is_on(stamp)

  if not @is_on(stamp) { return false }
  @totals.push(total)
  @till += total
  if @till >= rent_for(stamp.day) { @till -= rent_for(stamp.day) } else { @is_up = true }
  for edit piece in @pieces { piece.at = piece.laid }
  true
}

// What came of a day that's over. One that counted has the lease as it left it.
pub type Evening = counted(Lease) | counted_already | lease_gone

// Counts a day in whichever lease is kept by now.
pub fn count_day(edit kept: Lease?, stamp: Stamp, total: i32) -> Evening {
  claim (result is :counted(_)) == (old kept is some(lease) and lease.is_on(stamp))
  claim if result is :counted(lease) { kept == some(lease) } else { identical(kept, old kept) }

  if edit kept is some(lease) and lease.id == stamp.id {
    return if lease.count(stamp, total) { :counted(lease) } else { :counted_already }
  }

  :lease_gone
}

// What the player would lose by giving up a lease. Where its gear stands is no part of that.
pub data Stake { stamp: Stamp, till: Int }

// Puts a new lease in place of whichever is kept by now. If that's running, and isn't what the
// player has agreed to give up, it stays, and the result is what to ask about.
pub fn take_over(edit kept: Lease?, agreed: Stake?, fresh: Lease) -> Stake? {
  claim if result is none { kept == some(fresh) } else { identical(kept, old kept) }

  // A running lease goes just when the player has agreed to its true day and till.
  claim if old kept is some(lease) and not lease.is_up {
    (result is none)
      == (agreed is some(stake) and lease.is_on(stake.stamp) and stake.till == lease.till)
  } else {
    result is none
  }

  // The next question is a true one.
  claim if result is some(stake) {
    kept is some(lease)
      and (stake.stamp.id, stake.stamp.number) == (lease.id, lease.number)
      and (stake.stamp.day, stake.till) == (lease.totals.size + 1, lease.till)
  }

  if kept is some(lease) and not lease.is_up {
    stake = Stake { stamp: lease.stamp(), till: lease.till }
    if agreed != stake { return stake }
  }

  kept = fresh
  none
}
