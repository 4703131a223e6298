import ./geometry { Point, point }

test "the days grow as the lease says" (number: LeaseNumber) {
  (day, dogs, seconds, sheets, puddles) = each(
    (1, 6, 90, 4, 1),
    (2, 7, 94, 4, 1),
    (3, 8, 98, 5, 1),
    (4, 9, 102, 5, 2),
    (5, 10, 106, 6, 2),
    (7, 12, 114, 7, 2),
    (9, 14, 122, 8, 2),
    (14, 19, 142, 8, 2),
    (15, 20, 146, 8, 2),
    (40, 20, 146, 8, 2),
  )
  plan = bare_plan(number, day)
  expect plan.bookings.size == dogs and plan.closing_tick == seconds * 60
  expect plan.sheets.size == sheets
  expect plan.puddles == (if puddles == 1 { Day.monday } else { Day.friday }).plan().puddles
  expect (plan.sheets == Day.monday.plan().sheets) == (day == 1)
}

test "parties of up to five come from opening until half time, and some brim from day 3" {
  set_time_limit(120s)
  day = each(1, 2, 3, 9, 15)
  for number in 1..=9999 {
    drawn = parties(number, day)
    expect drawn.all(party => 1 <= party.breeds.size <= 5)
    swimmers = drawn.count(party => party.has_swum)
    expect if day < 3 { swimmers == 0 } else { 0 < swimmers < drawn.size }

    dues = book(drawn, one_puddle).map(booking => booking.due)
    expect dues[0] == 0 and dues == dues.sorted()
    expect dues.all(due => due < seconds_open(day) * 30)
  }
}

fn is_off(sheet: Rect, center: Point, radius: Int) -> Bool {
  east = max(0, max(sheet.left - center.x, center.x - sheet.right))
  south = max(0, max(sheet.top - center.y, center.y - sheet.bottom))
  east * east + south * south > radius * radius
}

test "sheets keep off everything, and leave room for all the gear" (
  number: LeaseNumber,
  later: u8,
) {
  plan = bare_plan(number, each(1, 2, 3, 4, 9 + Int(later)))
  expect free_bays(fixtures(plan)).size >= 9
  for nth, sheet in plan.sheets {
    expect 20 <= sheet.left and sheet.right <= 940 and 20 <= sheet.top and sheet.bottom <= 620
    expect plan.puddles.all(puddle => is_off(sheet, puddle, 92))
    expect is_off(sheet, point(64, 320), 56) and is_off(sheet, point(890, 320), 56)
    expect not plan.sheets[..nth].any(other => other.overlaps(sheet))
  }
}

test "each day of each lease is different" {
  plans = List.filled_by(100, nth => bare_plan(1 + nth / 10, 15 + nth % 10))
  expect Set.of(plans.map(plan => plan.sheets)).size == 100
  expect Set.of(plans.map(plan => plan.bookings.map(booking => booking.breed))).size == 100
}

// A saved lease has only its number, so a change to the draw would change days that are under way.
test "a lease brings the days that it always has" {
  expect parties(7, 3) == [
    Party { second: 0, breeds: [:sheepdog, :sheepdog, :sheepdog], has_swum: false },
    Party {
      second: 32,
      breeds: [:corgi, :dalmatian, :retriever, :corgi, :dalmatian],
      has_swum: true,
    },
  ]
  expect bare_plan(7, 9).sheets[..3] == [sheet_at(650, 204), sheet_at(390, 291), sheet_at(721, 521)]
}
