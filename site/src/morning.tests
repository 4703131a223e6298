// A lease's morning: its diary, its shop and laying out its gear.
import test_tabs { BrowserTab, css, wait }
import ./picture/brush { alarm_red, gold, white }
import ./picture/props { hedge_green }
import ./rules/gear { Gear }
import ./rules/geometry { Point, point }
import ./rules/lease { Lease, lease_on }
import ./steps/monday { towel, tub }
import ./steps/player {
  advice_shown, carry, color, drag, has_empty_tub, is_dark, is_paused, on_canvas, open_menu,
  point_to, press_keys, start_over,
}
import ./steps/saves { lease_text, store_lease, stored_lease }
import ./steps/tenant { ask_shop_for, books, carry_on, morning_of, take_lease }

with test_tabs

const new_hedge = point(523, 323)

test "lease 7 begins with a morning in Monday's yard, which waits" {
  set_time_limit(120s)
  tab = take_lease("7")
  wait(1m)
  expect books(tab) == ["Lease 7, day 1", "$30.00", "$15.00"] and tab.is_visible("6 dogs in 1:30")
  expect tab.texts(css(".diary li"))
    == ["At opening poodle, corgi, retriever, sheepdog, dalmatian", "After 0:26 poodle"]
  expect color(tab, point(435, 110)) == white and color(tab, point(660, 320)) == "#f5866b"

  // The first dog would be sitting in the middle of the puddle.
  expect color(tab, point(215, 320)) == "#8db9bd"
}

test "a morning says which parties are brimming" {
  tab = morning_of(lease_on(3, 2000))
  expect books(tab) == ["Lease 7, day 3", "$20.00", "$45.00"] and tab.is_visible("8 dogs in 1:38")
  expect tab.texts(css(".diary li")) == [
    "At opening sheepdog, sheepdog, sheepdog",
    "After 0:32 corgi, dalmatian, retriever, corgi, dalmatian brimming",
  ]
}

test "$30 buys a hedge, but no tub and no second hedge, and a reload keeps it" {
  tab = take_lease("7")
  expect ask_shop_for(tab, "tub") == "You can't afford the tub, which costs $60.00."
  expect ask_shop_for(tab, "potted hedge") == "Your new potted hedge is in the yard."
  expect ask_shop_for(tab, "potted hedge")
    == "You can't afford the potted hedge, which costs $20.00."
  drag(tab, new_hedge, point(800, 520))
  wait(200ms)
  for _ in 0..2 {
    expect books(tab)[1] == "$10.00" and color(tab, point(800, 520)) == hedge_green
    tab.reload()
    carry_on(tab)
  }
}

test "the shop sells no more than can be owned, even with $500 left" {
  tab = morning_of(lease_on(9, 73_000))
  for noun in ["tub", "towel", "towel", "umbrella", "potted hedge", "potted hedge"] {
    expect ask_shop_for(tab, noun) == "Your new {noun} is in the yard."
  }

  expect ask_shop_for(tab, "tub") == "You can't own more than 3 tubs."
  expect ask_shop_for(tab, "umbrella") == "You can't own more than 1 umbrella."
  expect books(tab) == ["Lease 7, day 9", "$500.00", "$135.00"]
  expect tab.texts(css(".shop small"))
    == ["$60.00 · own 3 of 3", "$50.00 · own 3 of 3", "$30.00 · own 1 of 1", "$20.00 · own 2 of 2"]
}

test "two tabs spend from one till" {
  first = take_lease("7")
  second = open_menu()
  carry_on(second)
  expect ask_shop_for(first, "umbrella") == "Your new umbrella is in the yard."
  expect ask_shop_for(second, "potted hedge")
    == "You can't afford the potted hedge, which costs $20.00."
  expect books(first)[1] == "$0.00" and books(second)[1] == "$0.00"
}

// Where the saved lease has each piece of one kind.
fn places(tab: BrowserTab, gear: Gear) -> List<Point> {
  lease = stored_lease(tab)
  lease.layout().pieces.filter(piece => piece.gear == gear).map(piece => piece.at)
}

fn tab_to(tab: BrowserTab, target: Str) {
  for _ in 0..20 {
    if tab.is_focused(target) { return }
    tab.press("tab")
  }

  panic("the Tab key never gets to {target}")
}

// On an upright screen, the yard's x runs down.
test "by keys alone on a phone, a tub goes where it's let go, or to the nearest clear ground" {
  set_time_limit(120s)
  (keys, expected) = each(
    ("up up up", point(342, 266)),  // The puddle, whose middle is then just over 138 away.
    ("left left left", point(450, 205)),  // A sheet.
    ("down down down down down", point(650, 227)),  // The towel.
    ("down down", point(530, 270)),
  )
  tab = open_menu(width: 390, height: 800)
  tab_to(tab, "Lease number")
  press_keys(tab, "7 enter")
  tab_to(tab, css(".shop button", showing: "Buy umbrella"))
  tab.press("enter")
  expect books(tab)[1] == "$0.00" and not tab.overflows_horizontally(css("html"))

  // The new umbrella is chosen, and the first tub comes next.
  press_keys(tab, "right right right d n {keys} d")
  expect places(tab, :tub)[0] == expected and places(tab, :umbrella) == [point(523, 442)]
  tab_to(tab, "Open up")
  tab.press("enter")
  expect has_empty_tub(tab, expected) and not has_empty_tub(tab, tub)
  press_keys(tab, "n s")
  expect not has_empty_tub(tab, expected) and not advice_shown(tab).contains("Biscuit")
}

test "N, S and F move no gear, P puts it down without a pause, and N goes round the pieces" {
  tab = take_lease("7")
  before = lease_text(tab)
  press_keys(tab, "n s f")
  expect lease_text(tab) == before and tab.count(css("canvas.grabbing")) == 0
  press_keys(tab, "right right p")
  expect places(tab, :tub)[0] == point(530, 270) and not is_paused(tab)
  press_keys(tab, "n n down n down d")
  expect places(tab, :towel) == [point(660, 360)]
  expect places(tab, :tub) == [point(530, 310), point(450, 376)] and books(tab)[1] == "$30.00"
}

test "a finger drags gear on a phone, and the page doesn't scroll" {
  tab = take_lease("7")
  tab.resize(390, 800, pixel_ratio: 2.0)
  wait(200ms)
  (start, end) = (on_canvas(tab, tub), on_canvas(tab, point(780, 500)))
  top = tab.bounding_box(css("canvas")).y
  tab.finger_down(css("canvas"), start.0, start.1)
  tab.finger_move(css("canvas"), end.0, end.1)
  tab.finger_up()
  expect has_empty_tub(tab, point(780, 500)) and tab.bounding_box(css("canvas")).y == top
}

test "gear that's still in the hand is put down on clear ground, however the morning is left" {
  tab = take_lease("7")
  press_keys(tab, "n up up up")
  match each("Open up", "Menu", "hide") {
    "hide" => tab.hide()
    button => tab.click(button)
  }

  expect places(tab, :tub)[0] == point(450, 205)
}

test "once the yard is open only the umbrella moves, and the next morning it's back" {
  tab = morning_of(lease_on(2, 5000))
  for (noun, to) in [("potted hedge", point(800, 520)), ("umbrella", point(800, 120))] {
    ask_shop_for(tab, noun)
    drag(tab, places(tab, if noun == "umbrella" { :umbrella } else { :hedge })[0], to)
  }

  (bath, hedge, shade) = (places(tab, :tub)[0], places(tab, :hedge)[0], places(tab, :umbrella)[0])
  tab.click("Open up")
  wait(200ms)
  for from in [bath, hedge, shade] { drag(tab, from, towel) }
  expect has_empty_tub(tab, bath) and color(tab, hedge) == hedge_green and color(tab, shade) != gold
  start_over(tab)
  wait(200ms)
  expect color(tab, shade) == gold
}

test "if another tab replaces the lease, the piece in the hand is forgotten" {
  tab = take_lease("7")
  ask_shop_for(tab, "potted hedge")
  carry(tab, new_hedge, point(800, 520))
  store_lease(tab, Lease("other", 8))
  point_to(tab, point(790, 520))
  tab.pointer_up()
  wait(200ms)
  expect books(tab)[0] == "Lease 8, day 1" and color(tab, point(790, 520)) != hedge_green
  expect stored_lease(tab) == Lease("other", 8)
}

fn says_sheepdog_costs(tab: BrowserTab, stains: Int, price: Str) -> Bool {
  wait(200ms)
  advice_shown(tab)
    == "A sheepdog left in this tub would land {stains} of its 50 drops on sheets, and cost {price}."
}

test "pointing at a tub or holding it shows what a sheepdog would do there" {
  tab = take_lease("7")

  // The yard is then 960 pixels wide, so the pointer can get to any point of it.
  tab.resize(1356, 900)
  wait(200ms)
  expect tab.bounding_box(css("canvas")).width == 960.0
  (line_end, tag) = (point(435, 158), point(450, 193))
  expect color(tab, line_end) != alarm_red and not is_dark(tab, tag)
  point_to(tab, tub)
  expect says_sheepdog_costs(tab, 17, "$3.40")
  expect color(tab, line_end) == alarm_red and is_dark(tab, tag)

  carry(tab, tub, point(860, 540))
  expect says_sheepdog_costs(tab, 1, "$0.20")
  point_to(tab, tub)
  tab.pointer_up()

  ask_shop_for(tab, "potted hedge")
  drag(tab, new_hedge, point(560, 200))
  expect advice_shown(tab).contains("Drag your gear")
  point_to(tab, tub)
  expect says_sheepdog_costs(tab, 13, "$2.60")
}
