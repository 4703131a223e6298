import test_tabs { BrowserTab, css, wait }
import ./picture/props { hedge_green }
import ./player { color }
import ./rules/geometry { point }
import ./rules/lease { lease_on }
import ./tenant { books, carry_on, morning_of, open_menu, take_lease_7 }

with test_tabs

// Returns what the shop says.
fn ask_for(tab: BrowserTab, noun: Str) -> Text {
  tab.click(css(".shop button", showing: "Buy {noun}"))
  wait(200ms)
  tab.texts(css(".reply"))[0]
}

test "$30 buys a hedge, but no tub and no second hedge, and a reload keeps it" {
  tab = take_lease_7()
  expect ask_for(tab, "tub") == "You can't afford the tub, which costs $60.00."
  expect ask_for(tab, "potted hedge") == "Your new potted hedge is in the yard."
  expect ask_for(tab, "potted hedge") == "You can't afford the potted hedge, which costs $20.00."
  for _ in 0..2 {
    expect books(tab)[1] == "$10.00" and color(tab, point(524, 323)) == hedge_green
    tab.reload()
    carry_on(tab)
  }
}

test "the shop sells no more than can be owned, even with $500 left" {
  tab = morning_of(lease_on(9, 73_000))
  for noun in ["tub", "towel", "towel", "umbrella", "potted hedge", "potted hedge"] {
    expect ask_for(tab, noun) == "Your new {noun} is in the yard."
  }

  expect ask_for(tab, "tub") == "You can't own more than 3 tubs."
  expect ask_for(tab, "umbrella") == "You can't own more than 1 umbrella."
  expect books(tab) == ["Lease 7, day 9", "$500.00", "$135.00"]
  expect tab.texts(css(".shop small"))
    == ["$60.00 · own 3 of 3", "$50.00 · own 3 of 3", "$30.00 · own 1 of 1", "$20.00 · own 2 of 2"]
}

test "two tabs spend from one till" {
  first = take_lease_7()
  second = open_menu()
  carry_on(second)
  expect ask_for(first, "umbrella") == "Your new umbrella is in the yard."
  expect ask_for(second, "potted hedge") == "You can't afford the potted hedge, which costs $20.00."
  expect books(first)[1] == "$0.00" and books(second)[1] == "$0.00"
}
