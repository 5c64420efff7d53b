import test_tabs { BrowserTab, css, open_tab }
import ../reading { enter, summary_lines }

with test_tabs

fn open_shelves() -> BrowserTab {
  tab = open_tab("/")
  tab.click("Shelves")
  tab
}

test "each item shows its need across the whole order, and what's not promised" {
  tab = open_shelves()
  tab.type("Find an item", "lamp")
  expect tab.texts(css(".item")) == ["Desk lamp", "Lamp head"]
  expect tab.texts(css(".planned")) == ["12", "0", "build 10", "31", "0", "build 27"]
  tab.type("Find an item", "cord")
  expect tab.value("Fabric cord on the shelf") == "18"
  expect tab.texts(css(".planned")) == ["15 m", "3 m", "covered"]
}

test "finished assemblies on the shelf take their parts off the shopping list" {
  tab = open_shelves()
  enter(tab, "Lamp head on the shelf", "31")
  enter(tab, "Swing arm on the shelf", "26")
  expect summary_lines(tab) == ["Cast iron base 2"]
  expect tab.texts(css(".buildable strong")) == ["8", "10", "6"]
}

test "the shortage that a card names is exactly what one more takes" {
  tab = open_shelves()
  tab.click("Tension spring on the shelf, one more")
  expect tab.texts(css(".buildable strong"))[0] == "6"
  tab.click("Tension spring on the shelf, one more")
  expect tab.texts(css(".buildable strong"))[0] == "7"
}
