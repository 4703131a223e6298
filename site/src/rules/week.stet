// The five days. Each is the same every time, so that one try can be compared with another.
import ./coat { ticks_per_second }
import ./dog { Breed }
import ./geometry { Point, point }
import ./plan { Booking, Plan, sheet_at }

// `goal_cents` is the total that earns all three stars.
pub table Day | title: Str  | motto: Str                         | goal_cents: Int {
  monday      | "Monday"    | "The lease is signed"              | 7500
  tuesday     | "Tuesday"   | "Move the umbrella to block spray" | 10000
  wednesday   | "Wednesday" | "Fresh from the pond"              | 11500
  thursday    | "Thursday"  | "The pug club"                     | 13000
  friday      | "Friday"    | "Wedding linen"                    | 18000
}

pub fn Day.next(self) -> Day? { Day.all.get(Int(self) + 1) }

pub fn Day.plan(self) -> Plan {
  match self {
    :monday => monday
    :tuesday => tuesday
    :wednesday => wednesday
    :thursday => thursday
    :friday => friday
  }
}

const names: List<Text> = [
  "Biscuit", "Moose", "Pickle", "Duchess", "Waffles", "Gus", "Noodle", "Mabel", "Bruno", "Olive",
  "Crumpet", "Otis", "Pepper", "Winston", "Beans", "Dolly", "Rufus", "Truffle", "Kevin", "Maud",
]

// Dogs that come in together, at this second of the day. Swimmers come in brimming.
pub data Party { second: Int, breeds: List<Breed>, has_swum: Bool }

fn party(second: Int, take breeds: List<Breed>, has_swum: Bool = false) -> Party {
  Party { second, breeds, has_swum }
}

// The parties take turns at the puddles.
pub fn book(parties: [Party], puddles: [Point]) -> List<Booking> {
  var bookings = List<Booking>()
  for turn, group in parties {
    for place_in_line, breed in group.breeds {
      bookings.push(Booking {
        name: names[bookings.size],
        breed,
        due: group.second * ticks_per_second + place_in_line * 30,
        puddle: puddles[turn % puddles.size],
        is_brimming: group.has_swum,
      })
    }
  }

  bookings
}

pub const one_puddle: List<Point> = [point(215, 320)]
pub const two_puddles: List<Point> = [point(200, 205), point(200, 435)]

const monday = Plan {
  sheets: [sheet_at(230, 110), sheet_at(450, 110), sheet_at(670, 130), sheet_at(520, 535)],
  tubs: [point(450, 270), point(450, 376)],
  towels: [point(660, 320)],
  puddles: one_puddle,
  bookings: book(
    [
      party(0, [:corgi]),
      party(12, [:retriever, :pug]),
      party(30, [:dalmatian, :sheepdog, :poodle]),
    ],
    one_puddle,
  ),
  closing_tick: 90 * ticks_per_second,
}

const tuesday = Plan {
  sheets: [
    sheet_at(150, 110), sheet_at(400, 130), sheet_at(760, 110), sheet_at(280, 530),
    sheet_at(620, 510),
  ],
  tubs: [point(430, 320), point(530, 320)],
  towels: [point(690, 300)],
  puddles: one_puddle,
  umbrella: point(450, 470),
  bookings: book(
    [
      party(0, [:poodle, :pug]),
      party(10, [:sheepdog, :corgi, :dalmatian]),
      party(28, [:retriever, :retriever]),
      party(38, [:pug, :sheepdog]),
    ],
    one_puddle,
  ),
  closing_tick: 100 * ticks_per_second,
}

const wednesday = Plan {
  sheets: [
    sheet_at(200, 105), sheet_at(200, 535), sheet_at(500, 320), sheet_at(640, 320),
    sheet_at(790, 105), sheet_at(810, 535),
  ],
  tubs: [point(450, 130), point(550, 130)],
  towels: [point(480, 510), point(590, 510)],
  puddles: one_puddle,
  umbrella: point(370, 430),
  bookings: book(
    [
      party(0, [:retriever, :dalmatian], has_swum: true),
      party(12, [:poodle, :corgi, :retriever], has_swum: true),
      party(30, [:pug, :poodle]),
      party(42, [:sheepdog, :retriever, :dalmatian, :corgi], has_swum: true),
    ],
    one_puddle,
  ),
  closing_tick: 110 * ticks_per_second,
}

const thursday = Plan {
  sheets: [
    sheet_at(400, 100), sheet_at(600, 130), sheet_at(820, 120), sheet_at(400, 540),
    sheet_at(600, 510), sheet_at(820, 520),
  ],
  tubs: [point(410, 268), point(410, 374), point(502, 320)],
  towels: [point(690, 320)],
  puddles: two_puddles,
  umbrella: point(310, 320),
  bookings: book(
    [
      party(0, [:pug, :pug, :pug]),
      party(10, [:sheepdog, :pug, :pug]),
      party(26, [:corgi, :pug, :pug, :pug]),
      party(42, [:sheepdog, :pug, :pug, :pug, :pug], has_swum: true),
    ],
    two_puddles,
  ),
  closing_tick: 120 * ticks_per_second,
}

const friday = Plan {
  sheets: [
    sheet_at(370, 95), sheet_at(510, 95), sheet_at(650, 95), sheet_at(840, 150),
    sheet_at(370, 545), sheet_at(510, 545), sheet_at(650, 545), sheet_at(840, 490),
  ],
  tubs: [point(430, 268), point(430, 374), point(522, 320)],
  towels: [point(690, 266), point(690, 376)],
  puddles: two_puddles,
  umbrella: point(320, 320),
  bookings: book(
    [
      party(0, [:poodle, :poodle, :dalmatian]),
      party(10, [:sheepdog, :corgi, :pug]),
      party(24, [:retriever, :retriever, :dalmatian], has_swum: true),
      party(40, [:corgi, :poodle, :pug]),
      party(52, [:sheepdog, :sheepdog, :retriever, :corgi, :pug], has_swum: true),
    ],
    two_puddles,
  ),
  closing_tick: 135 * ticks_per_second,
}
