// The hand, while the window is too small to play in.
import test_tabs { BrowserTab, css, wait }
import ./player { carry, drag, is_biscuit_at, point_to, puddle, scores, start_monday, tub }
import ./rules/geometry { point }

with test_tabs

const grass = point(760, 500)

fn shrink(tab: BrowserTab) {
  tab.resize(300, 200)
  wait(200ms)
  expect tab.is_visible("This window is too small to play in.")
}

fn grow(tab: BrowserTab) {
  tab.resize(900, 640)
  wait(100ms)
}

test "no key or drag moves a dog while the window is too small, and they do once there's room" {
  tab = start_monday()
  shrink(tab)
  for key in ["n", "s", "right", "down", "d"] { tab.press(key) }
  drag(tab, puddle, grass)
  expect scores(tab)[0] == "1:29"
  grow(tab)
  expect is_biscuit_at(tab, puddle)
  for key in ["n", "s"] { tab.press(key) }
  expect is_biscuit_at(tab, tub)
}

test "a dog is put down as the window shrinks, and the rest of that drag moves nothing" {
  tab = start_monday()
  carry(tab, puddle, grass)
  shrink(tab)
  point_to(tab, tub)
  grow(tab)
  expect tab.texts(css(".advice")) == ["Biscuit is muddy. Drag Biscuit to a tub."]
  point_to(tab, puddle)
  tab.pointer_up()
  expect is_biscuit_at(tab, grass)
}
