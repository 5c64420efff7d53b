import test_tabs { BrowserTab, css, wait }
import ./rules/shops { short_hotel }
import ./testing/opening { open_orders, open_shelves }
import ./testing/steps { enter, new_product, pick_from_menu, send }
import ./testing/stored { save_elsewhere, saved_text, store_text }

with test_tabs

// One for each way that the page has of saving.
type Edit = count | order | sending | starting_over | undoing

fn make(tab: BrowserTab, kind: Edit) {
  match kind {
    :count => {
      tab.click("Shelves")
      tab.click("Shade on the shelf, one more")
    }
    :order => {
      tab.click("Edit Fair")
      enter(tab, "Name", "Show")
    }
    :sending => send(tab, "Hotel", going: [("Lamp", "1")])
    :starting_over => {
      pick_from_menu(tab, "Start an empty one…")
      tab.click("Replace")
    }
    :undoing => tab.click("Undo")
  }
}

// Has a window add a product as a busy one would, to what was saved when it was last idle.
fn add_while_busy(tab: BrowserTab, last_seen: Str) {
  store_text(tab, last_seen, is_heard: false)
  new_product(tab, "Torch")
}

fn tells_of_loss(tab: BrowserTab, whose: Str = "") -> Bool {
  tab.texts(css(".toast")).any(it => it.contains("wasn't kept") and it.contains(whose))
}

test "whatever the edit, its window says that it wasn't kept just if it was saved over" {
  set_time_limit(2m)
  (kind, is_saved_over) = (each(Edit.all), each(true, false))
  (tab, other) = (open_orders(short_hotel()), open_shelves())
  if kind == :undoing { make(tab, :order) }
  before = saved_text(tab)
  make(tab, kind)
  add_while_busy(other, if is_saved_over { before } else { saved_text(tab) })
  tab.set_frame_rate(1)
  other.set_frame_rate(1)
  wait(10s)
  expect tells_of_loss(tab, "this window") == is_saved_over
  expect not tells_of_loss(other, "in this window") and (is_saved_over or not tells_of_loss(other))
}

test "an edit that's saved over after its window has gone is still told of, once" {
  (tab, other) = (open_orders(short_hotel()), open_shelves())
  other.click("Screw on the shelf, one more")
  before = saved_text(tab)
  make(tab, :count)
  tab.close()
  add_while_busy(other, before)
  expect tells_of_loss(other, "another window")
  other.reload()
  expect not tells_of_loss(other)
}

test "an edit that's saved over as the last window closes is told of in the next" {
  (tab, other) = (open_orders(short_hotel()), open_shelves())
  other.click("Screw on the shelf, one more")
  before = saved_text(tab)
  make(tab, :count)
  other.close()
  store_text(tab, before, is_heard: false)
  tab.close()
  expect tells_of_loss(open_shelves(), "another window")
}

test "a save that can't be read isn't blamed on another window" {
  tab = open_orders(short_hotel())
  make(tab, :count)
  store_text(tab, "damaged", is_heard: false)
  tab.reload()
  tab.click("Keep this one")
  expect not tells_of_loss(tab)
}

test "a window that edits again before it hears of a loss still tells of it" {
  tab = open_orders(short_hotel())
  before = saved_text(tab)
  make(tab, :count)
  store_text(tab, before, is_heard: false)
  make(tab, :count)
  expect tab.value("Shade on the shelf") == "5" and tells_of_loss(tab, "this window")
}

test "a window that couldn't save doesn't later save over another's edit, even by Undo" {
  (tab, other) = (open_orders(short_hotel()), open_shelves())
  tab.set_storage_full(true)
  make(tab, :count)
  tab.set_storage_full(false)
  other.click("Screw on the shelf, one more")
  make(tab, each(Edit.count, Edit.undoing))
  expect other.value("Screw on the shelf") == "21"
  expect not tells_of_loss(tab) and not tells_of_loss(other)
}

test "a press adds to a count that another window has changed, though this one hasn't heard" {
  tab = open_orders(short_hotel())
  tab.click("Edit Hotel")
  tab.click("Shelves")
  save_elsewhere(tab, `"stock":20`, `"stock":50`, is_heard: false)
  tab.click("Screw on the shelf, one more")
  save_elsewhere(tab, "[[1,6]", "[[1,9]", is_heard: false)
  tab.click("Lamp ordered, one fewer")
  expect tab.value("Screw on the shelf") == "51" and tab.value("Lamp ordered") == "8"
}

test "a press that would take another window's count below 0 is refused" {
  tab = open_orders(short_hotel())
  tab.click("Shelves")
  save_elsewhere(tab, `"stock":20`, `"stock":0`, is_heard: false)
  tab.click("Screw on the shelf, one fewer")
  expect tab.value("Screw on the shelf") == "0" and tab.has_text(css(".toast"), "Another tab has")
}
