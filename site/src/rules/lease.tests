import ./gear { fits, fixtures }
import ./layout { expect_clear_gear }
import ./plan { Plan }

// A lease on some morning, with this much in the till. Each day has earned just its rent.
pub fn lease_on(day: DayNumber, till: Int, number: LeaseNumber = 7) -> Lease {
  var lease = Lease("test", number)
  for earlier in 1..day {
    extra = if earlier == day - 1 { till - 3000 } else { 0 }
    expect lease.count(lease.stamp(), i32(1500 * earlier + extra))
  }

  expect lease.till == till and lease.day() == day
  lease
}

// It costs $230.
pub fn buy_everything(edit lease: Lease) {
  for gear in [Gear.tub, :towel, :towel, :umbrella, :hedge, :hedge] {
    expect lease.buy(gear) is none
  }
}

test "a lease starts with Monday's yard and $30, which buys one hedge" {
  var lease = Lease("test", 7)
  plan = lease.layout().plan()
  expect plan == Plan { ..Day.monday.plan(), bookings: plan.bookings }
  expect lease.buy(:tub) == Refusal.too_dear and lease.till == 3000
  expect lease.buy(:hedge) is none and lease.till == 1000
  expect lease.buy(:hedge) == Refusal.too_dear and lease.till == 1000
}

test "the rent is paid if the till covers it, and otherwise the lease is up" {
  (total, till, is_up, days_paid) =
    each((2500, 0, false, 3), (2480, 4480, true, 2), (-3000, -1000, true, 2))
  var lease = lease_on(3, 2000)
  stamp = lease.stamp()
  expect lease.count(stamp, i32(total))
  expect not lease.count(stamp, 9000)
  expect lease.till == till and lease.is_up == is_up and lease.days_paid() == days_paid
  expect lease.count(lease.stamp(), 9000) == not is_up
}

test "a day of another lease doesn't count, though its number is the same" {
  before = each(none, some(Lease("new", 7)))
  var kept = copy before
  expect count_day(edit kept, Lease("old", 7).stamp(), 7000) == :lease_gone and kept == before
}

test "of two tabs that play one day, only the first to finish counts" {
  var kept: Lease? = Lease("test", 7)
  opened = Lease("test", 7).stamp()
  expect count_day(edit kept, opened, 7000) is :counted(_)
  expect count_day(edit kept, opened, 8000) == :counted_already
  expect kept?.till == 8500 and kept?.day() == 2
}

test "day 9 is the same whatever was bought, and nothing more can be owned" {
  var bought = lease_on(8, 73_000)
  buy_everything(edit bought)
  expect bought.count(bought.stamp(), 12_000) and bought.till == 50_000
  expect bought.layout().site == lease_on(9, 0).layout().site and bought.layout().pieces.size == 9
  expect_clear_gear(bought.layout().plan())
  for gear in Gear.all { expect bought.buy(gear) == Refusal.too_many }
}

type Step = buy(Gear) | put(piece: u8, x: u8, y: u8) | close(total: u16)

test "each morning, gear is where it was last laid out unless that's taken" (
  number: LeaseNumber,
  steps: List<Step>,
) {
  var lease = lease_on(2, 20_000, number: number), till = 20_000
  var laid = lease.pieces.map(piece => piece.at)
  for step in steps {
    before = lease.layout()
    match step {
      :buy(gear) => if lease.buy(gear) is none {
        till -= gear.price_cents
        laid.push(lease.layout().pieces[laid.size].at)
      }
      :put(piece, x, y) => {
        nth = Int(piece) % laid.size
        lease.put(nth, point(Int(x) * 4, Int(y) * 3))
        for other, now in lease.layout().pieces {
          if now.at == before.pieces[other].at { continue }
          expect other == nth
          laid[nth] = now.at
        }
      }
      :close(total) => {
        till += total
        expect lease.count(lease.stamp(), i32(Int(total) + 1500 * lease.day()))
        expect_only_needed_moves(lease.layout(), laid)
      }
    }

    expect lease.till == till
    expect_clear_gear(lease.layout().plan())
  }
}

fn expect_only_needed_moves(layout: Layout, laid: [Point]) {
  taken = fixtures(layout.site) + layout.pieces.map(piece => piece.gear.shape(piece.at))
  for nth, piece in layout.pieces {
    others = taken.filter(shape => shape != piece.gear.shape(piece.at))
    expect piece.at == laid[nth] or not fits(piece.gear.shape(laid[nth]), others)
  }
}
