// Steps that the page tests share. Their points are the yard's, whichever way up it's drawn.
import test_tabs { BoundingBox, BrowserTab, css, open_tab, wait }
import ../picture/brush { gold }
import ../rules/geometry { Point, point }
import ./saves { lease_text }

// An upright window is a phone's, with its finer pixels.
pub fn set_window(tab: BrowserTab, width: Int, height: Int) {
  tab.resize(width, height, pixel_ratio: if height > width { 2.0 } else { 1.0 })
}

pub const too_small = "This window is too small to play in."

pub fn shrink(tab: BrowserTab) {
  tab.resize(300, 200)
  wait(200ms)
  expect tab.is_visible(too_small)
}

pub fn grow(tab: BrowserTab) {
  tab.resize(900, 640)
  wait(100ms)
}

pub fn open_menu(width: Int = 900, height: Int = 640) -> BrowserTab {
  tab = open_tab("/")
  set_window(tab, width, height)
  tab.set_frame_rate(10)
  wait(100ms)
  tab
}

// What the menu says under each weekday: its best, or else how many dogs it has.
pub fn day_captions(tab: BrowserTab) -> List<Text> { tab.texts(css(".days small:last-child")) }

pub fn choose_weekday(tab: BrowserTab, title: Str) {
  tab.click(css(".days button", showing: title))
}

// A new tab, some `time` into a weekday. By default its first dog has just got to the puddle.
pub fn open_weekday(
  title: Str,
  time: Duration = 1.4s,
  width: Int = 900,
  height: Int = 640,
) -> BrowserTab {
  tab = open_menu(width: width, height: height)
  choose_weekday(tab, title)
  wait(time)
  tab
}

pub fn is_paused(tab: BrowserTab) -> Bool { tab.is_visible("Sit. Stay.") }

pub fn quit_to_menu(tab: BrowserTab) {
  for button in ["Pause", "Menu"] { tab.click(button) }
}

pub fn start_over(tab: BrowserTab) {
  for button in ["Pause", "Start over"] { tab.click(button) }
}

// `keys` has a space between each and the next.
pub fn press_keys(tab: BrowserTab, keys: Str) {
  for key in keys.words() { tab.press(key) }
}

pub fn on_canvas(tab: BrowserTab, at: Point) -> (F64, F64) {
  box = tab.bounding_box(css("canvas"))
  scale = max(box.width, box.height) / 960.0
  (x, y) = (F64(at.x) * scale, F64(at.y) * scale)
  if box.height > box.width { (y, x) } else { (x, y) }
}

pub fn point_to(tab: BrowserTab, at: Point) {
  (x, y) = on_canvas(tab, at)
  tab.point_at(css("canvas"), x, y)
}

pub fn carry(tab: BrowserTab, from: Point, to: Point) {
  point_to(tab, from)
  tab.pointer_down()
  point_to(tab, to)
}

pub fn drag(tab: BrowserTab, from: Point, to: Point) {
  carry(tab, from, to)
  tab.pointer_up()
}

pub fn color(tab: BrowserTab, at: Point) -> Text {
  (x, y) = on_canvas(tab, at)
  pixel = tab.color_at(css("canvas"), x, y)
  "#{pixel.r.hex(2)}{pixel.g.hex(2)}{pixel.b.hex(2)}"
}

// A thin outline is blended with what's beside it, so it's seldom exactly the ink's color.
pub fn is_dark(tab: BrowserTab, at: Point) -> Bool {
  (x, y) = on_canvas(tab, at)
  pixel = tab.color_at(css("canvas"), x, y)
  pixel.r < 110 and pixel.g < 110 and pixel.b < 110
}

// A tub has a gold duck in its middle, unless a dog is in it.
pub fn has_empty_tub(tab: BrowserTab, at: Point) -> Bool {
  wait(200ms)
  box = tab.bounding_box(css("canvas"))
  (dx, dy) = if box.height > box.width { (5, -3) } else { (-3, 5) }
  color(tab, point(at.x + dx, at.y + dy)) == gold
}

// The clock, the dogs that are home, the takings and the laundry's charges.
pub fn scores(tab: BrowserTab) -> List<Text> { tab.texts(css(".scoreboard dd")) }

pub fn clock(tab: BrowserTab) -> Text { scores(tab)[0] }

pub fn advice_shown(tab: BrowserTab) -> Text {
  lines = tab.texts(css(".advice"))
  expect lines.size == 1
  lines[0]
}

pub fn foot_of_bill(tab: BrowserTab) -> List<Text> {
  tab.texts(css(".receipt :is(.total, .reckoning > div, .verdict)"))
}

// A day counts a moment before its bill shows. `lease_counted` is for a lease's day alone.
pub type Stop = lease_counted | bill_shown

// Touches nothing, stops in the very frame that's asked for, and returns how long that took.
pub fn neglect(tab: BrowserTab, until: Stop = :bill_shown) -> ignorable Duration {
  morning = lease_text(tab)
  var waited = 0s
  while foot_of_bill(tab) == [] {
    if until == :lease_counted and lease_text(tab) != morning { return waited }
    step = if clock(tab) > "0:05" { 5s } else { 100ms }
    wait(step)
    waited += step
  }

  expect until == :bill_shown
  waited
}

pub fn is_in_window(box: BoundingBox, width: Int, height: Int) -> Bool {
  0.0 <= box.x < box.x + box.width <= F64(width)
    and 0.0 <= box.y < box.y + box.height <= F64(height)
}
