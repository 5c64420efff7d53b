// Saves that fail, and the notice that says so.
import test_tabs { BrowserTab, css, role, wait }
import ../rules/shops { hotel_then_fair, id_of, short_hotel }
import ../rules/workshop_file { read_workshop }
import ../testing/opening { open_one_order, open_orders, open_shelves, open_with }
import ../testing/reading { card_total, outline_rows, shelves, tells_of_loss, wants }
import ../testing/steps {
  deliver, download_workshop, press_here, send, set_first_order, start_sending,
}
import ../testing/stored { saved_text }

with test_tabs

fn dismiss_all(tab: BrowserTab) {
  for button in [css("button", text: "Dismiss"), css(".toast:last-of-type button")] {
    while tab.is_visible(button) { tab.click(button) }
  }
}

fn says_unsaved(tab: BrowserTab) -> Bool {
  tab.screen().contains("Your changes couldn't be saved on this device.")
}

test "the page says that it can't save until it can, and a file has what's shown" {
  set_time_limit(2m)
  tab = open_orders(hotel_then_fair())
  tab.resize(390, 600)
  tab.set_frame_rate(1)
  tab.set_storage_full(true)
  send(tab, "Hotel", going: [("Lamp", "1")])
  dismiss_all(tab)
  expect says_unsaved(tab)
  wait(1m)
  send(tab, "Hotel", going: [("Lamp", "1")])
  expect says_unsaved(tab) and wants(tab)[0] == "Lamp × 4, Sconce × 2"

  filed = read_workshop(download_workshop(tab))
  expect says_unsaved(tab) and filed.orders[0].quantity(id_of(filed, "Lamp")) == 4

  tab.set_storage_full(false)
  send(tab, "Hotel", going: [("Lamp", "1")])
  expect not says_unsaved(tab)
  tab.reload()
  expect shelves(tab) == ["0", "0", "2", "16"]
  expect wants(tab)[0] == "Lamp × 3, Sconce × 2"
}

type Step = count | send | undo | redo

fn take_step(tab: BrowserTab, step: Step) {
  match step {
    :count => for button in ["Shelves", "Screw on the shelf, one more", "Orders"] {
      tab.click(button)
    }
    :send => send(tab, "Hotel", going: [("Lamp", "1")])
    :undo => tab.click("Undo")
    :redo => tab.click("Redo")
  }
}

test "whatever is done, the page says that it isn't saved just when what's shown isn't" {
  set_time_limit(2m)
  tab = open_orders(hotel_then_fair())
  for step in [Step.count, :count, :undo] { take_step(tab, step) }
  first = each(Step.all)
  for (step, is_full) in [(first, true), (Step.count, true), (Step.undo, false)] {
    tab.set_storage_full(is_full)
    take_step(tab, step)
    dismiss_all(tab)
    is_saved = saved_text(tab).contains(download_workshop(tab))
    expect is_saved or says_unsaved(tab)
    expect is_full or (is_saved and not says_unsaved(tab))
  }
}

type Spot = end_of_the_page | editor | send_dialog

test "wherever the owner is working, the notice is in sight and offers the file" {
  set_time_limit(2m)
  tab = open_orders(hotel_then_fair())
  (width, height) = each((320, 500), (1366, 500))
  tab.resize(width, height)
  tab.set_storage_full(true)
  send(tab, "Hotel", going: [("Lamp", "1")])
  match each(Spot.all) {
    :end_of_the_page => tab.scroll_by("Edit Fair", 0.0, 2000.0)
    :editor => tab.click("Edit Fair")
    :send_dialog => start_sending(tab, "Hotel")
  }

  notice = css("[role=alert]", showing: "couldn't be saved")
  box = tab.bounding_box(notice)
  expect box.y >= 0.0 and box.y + box.height <= F64(height) and box.x + box.width <= F64(width)
  expect tab.has_text(notice, "Save to a file") and not tab.overflows_horizontally(notice)
  expect tab.bounding_boxes(css(".toast")).all(toast => not toast.overlaps(box))
  tab.click("Save to a file now")
  expect tab.downloads().size == 1 and says_unsaved(tab)
}

test "a field's own notice doesn't cover it" {
  tab = open_orders(hotel_then_fair())
  tab.resize(320, 640)
  tab.set_storage_full(true)
  for button in ["Shelves", "Screw", "Stock, one more"] { tab.click(button) }
  tab.type("Pack size", "0")
  tab.press("tab")
  field_notice = tab.bounding_box(css("[role=alert]", showing: "Pack size"))
  expect not field_notice.overlaps(tab.bounding_box(css(".unsaved")))
}

test "the notice doesn't come between the pointer and a + at the foot of the window" {
  tab = open_orders(hotel_then_fair())
  tab.click("Shelves")
  button = "Arm on the shelf, one more"
  tab.resize(1366, tab.bounding_box(button).y.to_int_clamped(0, 2000) + 30)
  tab.set_storage_full(true)
  tab.point_at(button, 13.0, 13.0)
  for _ in 0..3 {
    press_here(tab)
    wait(300ms)
  }

  expect tab.value("Arm on the shelf") == "6" and says_unsaved(tab)
}

test "the bar and a stepper are as tall as the notice supposes" {
  tab = open_with(hotel_then_fair())
  tab.set_storage_full(true)
  for button in ["Shelves", "Arm on the shelf, one more"] { tab.click(button) }
  expect tab.bounding_box(css(".unsaved")).height == bar_height
  expect tab.bounding_boxes(css(".stepper"))[0].height <= stepper_height
}

test "the owner is told when the browser has no room to save" {
  tab = open_one_order()
  tab.set_storage_full(true)
  set_first_order(tab, "Desk lamp", "20")
  expect tab.has_text(role(:alert), "Your changes couldn't be saved on this device.")
  expect outline_rows(tab)[0] == "Desk lamp | 20 | 2 | build 18"
}

test "edits that there's no room to save can still be undone one at a time, and added to" {
  tab = open_one_order()
  if each(true, false) { set_first_order(tab, "Desk lamp", "19") }
  tab.set_storage_full(true)
  for number in ["20", "21"] { set_first_order(tab, "Desk lamp", number) }
  tab.click("Undo")
  expect card_total(tab, "Desk lamp") == "20"
  tab.click("Start my own")
  tab.click("Cancel")
  deliver(tab, ["Tension spring"])
  expect card_total(tab, "Desk lamp") == "20" and not tab.texts(css(".part")).has("Tension spring")
}

test "a window that couldn't save doesn't later save over another's edit, even by Undo" {
  (tab, other) = (open_orders(short_hotel()), open_shelves())
  tab.set_storage_full(true)
  tab.click("Shelves")
  tab.click("Shade on the shelf, one more")
  tab.set_storage_full(false)
  other.click("Screw on the shelf, one more")
  tab.click(each("Shade on the shelf, one more", "Undo"))
  expect other.value("Screw on the shelf") == "21"
  expect not tells_of_loss(tab) and not tells_of_loss(other)
}
