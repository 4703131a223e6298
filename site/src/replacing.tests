// Taking a new lease in place of the one that's kept, which other tabs may change meanwhile.
import json
import test_tabs { BrowserTab, css, wait }
import ./rules/geometry { point }
import ./rules/lease { Lease, lease_on }
import ./steps/monday { tub }
import ./steps/player { drag, open_menu }
import ./steps/saves { lease_key, lease_text, store_lease }
import ./steps/tenant {
  ask_for_lease, ask_shop_for, books, carry_on, open_up, send_home, take_lease,
}

with test_tabs

// A tab that has taken one lease, and is asking whether to give it up for lease 9.
fn ask_about(number: Str) -> BrowserTab {
  tab = take_lease(number, width: 320, height: 320)
  tab.click("Menu")
  ask_for_lease(tab, "9")
  tab
}

// The title and the words of the question that's open, if one is.
fn question(tab: BrowserTab) -> List<Text> { tab.texts(css("dialog :is(h2, p)")) }

fn question_about(number: Int, day: Int, till: Str) -> List<Text> {
  ["Give up lease {number}?", "It's on day {day}, with {till} in the till. Only one lease is kept."]
}

fn answer(tab: BrowserTab, button: Str) {
  tab.click(button)
  wait(1s)
}

const new_morning: List<Text> = ["Lease 9, day 1", "$30.00", "$15.00"]

test "a lease is kept over a reload, and replacing it asks first" {
  tab = take_lease("7")
  tab.reload()
  ask_for_lease(tab, "8")
  tab.click("Keep it")
  tab.click("Carry on lease 7: day 1, $30.00")
  tab.click("Menu")

  // With no number typed, each is drawn afresh.
  var headings = Set.of(["Lease 7, day 1"].map(heading => Text(heading)))
  for _ in 0..3 {
    ask_for_lease(tab, "")
    tab.click("Replace it")
    headings.add(books(tab)[0])
    tab.click("Menu")
  }

  expect headings.size == 4
}

test "a lease that another tab has taken since the question gets a question of its own" {
  set_time_limit(300s)
  tab = ask_about("7")
  tab.hide()
  other = open_menu()
  ask_for_lease(other, "512")
  other.click("Replace it")
  open_up(other)
  send_home(other, 6)
  other.close()

  tab.show()
  expect question(tab) == question_about(7, 1, "$30.00")
  answer(tab, "Replace it")
  expect question(tab) == question_about(512, 2, "$85.00")
  if each(true, false) {
    answer(tab, "Keep it")
    expect tab.is_visible("Carry on lease 512: day 2, $85.00")
  } else {
    answer(tab, "Replace it")
    expect books(tab) == new_morning
    tab.click("Menu")
    expect tab.is_visible("Your record is 1 day.")
  }
}

test "a purchase in another tab brings the question back, but a tub that was moved doesn't" {
  set_time_limit(120s)
  tab = ask_about("512")
  other = open_menu()
  carry_on(other)
  if each(true, false) {
    ask_shop_for(other, "potted hedge")

    // The second click isn't an answer to the second question.
    tab.double_click("Replace it")
    wait(1s)
    expect question(tab) == question_about(512, 1, "$10.00")
  } else {
    before = lease_text(other)
    drag(other, tub, point(800, 520))
    expect lease_text(other) != before
  }

  answer(tab, "Replace it")
  expect books(tab) == new_morning
}

test "a tab that has missed another's save still asks about that lease" {
  tab = open_menu()
  store_lease(tab, lease_on(12, 73_000), is_heard: false)
  expect not tab.has_text(css("main"), "Carry on")
  ask_for_lease(tab, "9")
  expect question(tab) == question_about(7, 12, "$730.00")
  answer(tab, "Keep it")
  expect tab.is_visible("Carry on lease 7: day 12, $730.00")
}

// What other tabs may leave in the browser. Each but `nothing` began as lease 7, or replaced it.
type Kept = nothing | fresh | rearranged | poorer | a_day_on | same_number | other_number | up

fn lease_of(kept: Kept) -> Lease? {
  var lease = Lease("test", 7)
  match kept {
    :nothing => return none
    :fresh => {}
    :rearranged => lease.put(0, point(800, 520))
    :poorer => expect lease.buy(:hedge) is none
    :a_day_on => expect lease.count(lease.stamp(), 1500)
    :same_number => lease = Lease("another", 7)
    :other_number => lease = Lease("another", 512)
    :up => expect lease.count(lease.stamp(), -9000)
  }

  lease
}

fn question_for(kept: Kept) -> List<Text> {
  match kept {
    :nothing | :up => []
    :fresh | :rearranged | :same_number => question_about(7, 1, "$30.00")
    :poorer => question_about(7, 1, "$10.00")
    :a_day_on => question_about(7, 2, "$30.00")
    :other_number => question_about(512, 1, "$30.00")
  }
}

fn is_covered_by(asked: Kept, kept: Kept) -> Bool {
  asked == kept or (asked, kept) is (:fresh, :rearranged) | (:rearranged, :fresh)
}

// Before each press, another tab leaves the next of `saves`, or the last of them again.
fn take_lease_9_amid(tab: BrowserTab, saves: [Kept], is_heard: Bool) {
  var asked = Kept.nothing
  for kept in saves + [saves[saves.size - 1]] {
    text = lease_of(kept).map(lease => json.encode(lease))
    tab.store(:local, lease_key, text, is_heard: is_heard)
    if asked == :nothing { ask_for_lease(tab, "9") } else { answer(tab, "Replace it") }
    if question_for(kept) == [] or is_covered_by(asked, kept) { break }
    expect question(tab) == question_for(kept) and lease_text(tab) == text
    asked = kept
  }

  expect books(tab) == new_morning
  tab.click("Menu")
}

test "whatever other tabs save, a running lease goes just when its own question is answered" {
  set_time_limit(240s)
  tab = open_menu(width: 320, height: 320)
  tab.set_frame_rate(1)
  is_heard = each(true, false)
  for kept in Kept.all {
    take_lease_9_amid(tab, [kept, :fresh], is_heard)
    take_lease_9_amid(tab, [:fresh, kept, :poorer], is_heard)
  }
}
