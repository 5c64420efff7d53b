import test_tabs { BrowserTab, css, open_tab, role, wait }
import ./testing/steps { enter }

with test_tabs

fn open_a_part() -> BrowserTab {
  tab = open_tab("/")
  tab.click("Shelves")
  tab.click("Plug")
  tab
}

test "a repeated mistake is warned of once, and another beside it" {
  tab = open_a_part()
  tab.resize(each(390, 1280), 800)
  for _ in 0..3 {
    enter(tab, "Stock", "-1")
    enter(tab, "Name", "")
  }

  expect tab.texts(css(".toast"))
    == ["Give it a name. ×", "Enter a whole number from 0 to 999,999,999. ×"]
}

test "a warning comes back once it has been dismissed, or has gone by itself" {
  tab = open_a_part()
  enter(tab, "Name", "")
  if each(true, false) { tab.click(css(".toast button")) } else { wait(6s) }
  expect tab.count(css(".toast")) == 0
  enter(tab, "Name", "")
  expect tab.texts(css(".toast")) == ["Give it a name. ×"]
}

test "a warning that the pointer holds past its time isn't doubled" {
  tab = open_a_part()
  enter(tab, "Name", "")
  tab.hover(css(".toast"))
  wait(6s)
  expect tab.count(css(".toast")) == 1
  tab.focus("Name")
  for key in ["ctrl+a", "backspace", "enter"] { tab.press(key) }
  expect tab.count(css(".toast")) == 1 and tab.value("Name") == "Plug"
}

test "a field's own notice doesn't stack either" {
  tab = open_a_part()
  for _ in 0..3 {
    tab.type("Pack size", "0")
    tab.press("tab")
  }

  expect tab.texts(role(:alert)) == ["Pack size: This isn't valid. Dismiss"]
}
