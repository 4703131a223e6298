import ./geometry { Rect }
import ./plan { Plan, sheet_at }
import ./scenes { add_dog, run, small_plan }

test "a bill adds fees, tips and spotless sheets, and takes off each drop on a sheet" {
  // The two shakers stand on one huge sheet, so it catches all of their 10 and 16 drops.
  huge = Rect { left: 0, top: 0, right: 700, bottom: 640 }
  var day = Yard(Plan { ..small_plan, sheets: [huge, sheet_at(850, 100)] })
  add_dog(edit day, :pug, 100, 100, wetness: 13)
  add_dog(edit day, :dalmatian, 500, 100, wetness: 21)
  add_dog(edit day, :corgi, 900, 300)
  add_dog(edit day, :sheepdog, 900, 300)
  day.dogs[1].mud = 0
  day.dogs[2].place = :home(100)
  day.dogs[3].place = :home(2000)
  run(edit day, 200)

  expect Bill(day) == Bill {
    washes: Line { count: 2, cents: 2500 },
    tips: Line { count: 1, cents: 200 },
    spotless: Line { count: 1, cents: 200 },
    water: Line { count: 16, cents: -320 },
    mud: Line { count: 10, cents: -400 },
  }

  expect Bill(day).total() == 2180
}

expect [-1, 499, 500, 799, 800, 999, 1000].map(total => stars(total, 1000)) == [0, 0, 1, 1, 2, 2, 3]
expect [0, 5, -40, 12_345].map(dollars) == ["$0.00", "$0.05", "−$0.40", "$123.45"]

test "a shake that's set off counts against the dog that splashed" {
  var day = Yard(small_plan)
  add_dog(edit day, :sheepdog, 100, 100, wetness: 65)
  add_dog(edit day, :pug, 180, 100, wetness: 12)
  run(edit day, 300)
  expect accounts(day).map(account => (account.shakes, account.set_off)) == [(1, 1), (1, 0)]
}
