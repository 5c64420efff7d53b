import test_tabs { BrowserTab, css, wait }
import ../large
import ../rules/shops { stools }

with test_tabs

// Presses wherever the pointer is, whatever has come to be under it.
fn press_here(tab: BrowserTab) {
  tab.pointer_down()
  tab.pointer_up()
  wait(600ms)
}

fn press_six_times(tab: BrowserTab, button: Str, down: F64) {
  tab.point_at(button, 13.0, down)
  for _ in 0..6 { press_here(tab) }
}

fn stool_parts(tab: BrowserTab) -> List<Text> {
  ["Frame", "Leg set", "Seat"].map(name => tab.value("{name} on the shelf"))
}

test "six presses on one spot count six Frames, and the card follows" {
  set_time_limit(3m)
  tab = large.open_with(stools(10))
  (width, height) = each((1366, 768), (390, 844))
  tab.resize(width, height)
  tab.click("Shelves")
  down = each(2.0, 13.0, 24.0)
  press_six_times(tab, "Frame on the shelf, one more", down)
  expect stool_parts(tab) == ["16", "12", "20"] and tab.texts(css(".buildable strong")) == ["12"]
  press_six_times(tab, "Frame on the shelf, one fewer", down)
  expect stool_parts(tab) == ["10", "12", "20"] and tab.texts(css(".buildable strong")) == ["10"]
}

test "six presses on one spot in the editor count six Frames" {
  tab = large.open_with(stools(10))
  tab.resize(1366, 768)
  tab.click("Shelves")
  tab.click("Frame")
  press_six_times(tab, "Stock, one more", 13.0)
  tab.reload()
  tab.click("Shelves")
  expect stool_parts(tab) == ["16", "12", "20"]
}
