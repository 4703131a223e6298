// The days of a long lease. Each is drawn from the lease's number and its own, and nothing else, so
// no play can change it.
import random
import ./coat { ticks_per_second }
import ./dog { Breed }
import ./gear { Gear, fits, fixtures, free_bays }
import ./geometry { Rect }
import ./plan { Plan, sheet_at, yard_height, yard_width }
import ./week { Day, Party, book, one_puddle, two_puddles }

pub type LeaseNumber = Int where 1 <= it <= 9999
pub type DayNumber = Int where it >= 1

const largest_party = 5

// The largest party has come in by this many seconds after its first dog.
const entrance_seconds = 3

// The room that a sheet's posts and shadow need round it.
const sheet_margin = 22

pub fn dog_count(day: DayNumber) -> Int { min(day, 15) + 5 }

pub fn seconds_open(day: DayNumber) -> Int { 90 + 4 * (dog_count(day) - 6) }

// The day's plan, before any gear is laid out.
pub fn bare_plan(number: LeaseNumber, day: DayNumber) -> Plan {
  claim result.closing_tick == 60 * min(86 + 4 * day, 146)
  claim result.sheets.size == min(4 + (day - 1) / 2, 8)

  puddles = if day < 4 { one_puddle } else { two_puddles }
  var plan = Plan {
    puddles,
    bookings: book(parties(number, day), puddles),
    closing_tick: seconds_open(day) * ticks_per_second,
  }

  var rng = random.stream(number, 2 * day)
  plan.sheets = if day == 1 {
    Day.monday.plan().sheets
  } else {
    hang_sheets(plan, 4 + [3, 5, 7, 9].count(first => day >= first), edit rng)
  }

  plan
}

// Who comes when. Each party has its own share of the day's first half, so they come one by one.
pub fn parties(number: LeaseNumber, day: DayNumber) -> List<Party> {
  var rng = random.stream(number, 2 * day + 1), drawn = List<Party>(), left = dog_count(day)
  while left > 0 {
    var breeds = List<Breed>()
    for _ in 0..min(1 + rng.below(largest_party), left) {
      breeds.push(Breed.all[rng.below(Breed.all.size)])
    }

    left -= breeds.size
    drawn.push(Party { second: 0, breeds, has_swum: false })
  }

  share = seconds_open(day) / 2 / drawn.size
  for turn in 1..drawn.size {
    drawn[turn].second = turn * share + rng.below(share - entrance_seconds + 1)
  }

  if day >= 3 {
    turns = List.filled_by(drawn.size, turn => turn)
    count = 1 + rng.below(drawn.size / 2)
    for turn in rng.sample(turns, count) { drawn[turn].has_swum = true }
  }

  drawn
}

// Draws places until the sheets leave a bay for every piece of gear that can be owned.
fn hang_sheets(plan: Plan, count: Size, edit rng: random.Rng) -> List<Rect> {
  claim result.size == count
  claim free_bays(fixtures(Plan { ..plan, sheets: result })).size >= 9

  loop {
    var trial = Plan { ..plan, sheets: [] }
    for _ in 0..100 * count {
      if trial.sheets.size == count { break }
      sheet = sheet_at(rng.below(yard_width), rng.below(yard_height))
      if fits(:inside(sheet.shrunk(-sheet_margin)), fixtures(trial)) { trial.sheets.push(sheet) }
    }

    has_room = free_bays(fixtures(trial)).size >= Gear.all.sum(gear => gear.most)
    if trial.sheets.size == count and has_room { return trial.sheets }
  }
}
