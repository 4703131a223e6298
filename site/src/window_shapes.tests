// Whether each screen fits, in windows of every shape.
import test_tabs { BrowserTab, css, wait }
import ./rules/lease { lease_on }
import ./steps/player { is_in_window, is_paused, neglect, open_menu, open_weekday }
import ./steps/tenant { ask_for_lease, morning_of }

with test_tabs

// The windows, from the smallest phone's up, in which the yard is tiny or the page is too wide.
fn cramped_windows(tab: BrowserTab) -> List<(Int, Int)> {
  var cramped = List<(Int, Int)>()
  for width in [320, 390, 480, 560, 640, 700, 900, 1400] {
    for height in [320, 400, 480, 560, 700, 1000] {
      tab.resize(width, height)
      box = tab.bounding_box(css("canvas"))
      if max(box.width, box.height) < 200.0 or tab.overflows_horizontally(css("html")) {
        cramped.push((width, height))
      }
    }
  }

  tab.resize(900, 640)
  cramped
}

test "every screen has room for the yard, in any shape of window" {
  set_time_limit(480s)
  tab = open_weekday("Monday")
  expect cramped_windows(tab) == []
  expect neglect(tab) <= 97s
  expect tab.is_visible("Monday's bill") and cramped_windows(tab) == []

  // This is half of a phone's screen.
  tab.resize(390, 400)
  expect tab.bounding_box(css("canvas")).width >= 300.0
  tab.click("Menu")
  expect cramped_windows(tab) == []
}

test "a morning has room for the yard, in any shape of window" {
  set_time_limit(120s)
  expect cramped_windows(morning_of(lease_on(15, 1_234_500, number: 9999))) == []
}

test "on a phone, the till, the yard and the shop are all in view as the morning begins" {
  tab = open_menu(width: 390, height: 800)
  tab.scroll_by(css(".days"), 0.0, 2000.0)
  ask_for_lease(tab, "7")
  for part in [".books", "canvas", ".doors", ".shop", ".reply"] {
    box = tab.bounding_box(css(part))
    expect 0.0 <= box.y and box.y + box.height <= 800.0
  }
}

test "the pause dialog lists the keys in a narrow window" {
  (width, height) = each((700, 800), (390, 800), (320, 320))
  tab = open_weekday("Monday", width: width, height: height)
  tab.press("p")
  expect tab.texts(css("dialog dd")) == ["N", "S", "←", "→", "↑", "↓", "D", "F", "P"]
  tab.click("Carry on")
  expect not is_paused(tab)
}

// Scrolls the dialog from its top to its bottom, and counts the parts that were ever in full view.
fn count_in_reach(tab: BrowserTab, parts: Str, width: Int, height: Int) -> Int {
  dialog = tab.bounding_box(css("dialog"))
  expect is_in_window(dialog, width, height) and not tab.overflows_horizontally(css("dialog"))
  var seen = Set<Int>()
  for step in 0..8 {
    tab.scroll_by(css("dialog"), 0.0, if step == 0 { -1000.0 } else { 60.0 })
    for nth, part in tab.bounding_boxes(parts) {
      if dialog.y <= part.y < part.y + part.height <= dialog.y + dialog.height { seen.add(nth) }
    }
  }

  seen.size
}

test "in any window, every key and button of the pause dialog can be scrolled into view" {
  set_time_limit(120s)
  tab = open_weekday("Monday")
  for width in [300, 390, 700, 1400] {
    for height in [200, 320, 800] {
      tab.resize(width, height)
      tab.press("p")
      wait(500ms)
      expect is_in_window(tab.bounding_box("Carry on"), width, height)

      // There are nine keys, each with its words, and three buttons.
      expect count_in_reach(tab, css("dialog :is(dt, dd, button)"), width, height) == 21
      tab.click("Carry on")
    }
  }
}
