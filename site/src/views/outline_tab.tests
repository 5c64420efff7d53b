import test_tabs { open_tab }
import ../reading { outline_rows }

test "the example's outline multiplies downward and shares out the stock" with test_tabs {
  expect outline_rows(open_tab("/")) == [
    "Desk lamp | 12 | 2 | build 10",
    "Lamp head × 1 | 10 | 4 | build 6",
    "Enamel shade × 1 | 6 | 6 | covered",
    "Bulb holder × 1 | 6 | 6 | covered",
    "M4 screw × 2 | 12 | 12 | covered",
    "Swing arm × 2 | 20 | 5 | build 15",
    "Brass tube × 35 cm | 525 | 525 | covered",
    "Tension spring × 2 | 30 | 16 | buy 14",
    "Pivot joint × 1 | 15 | 6 | build 9",
    "Wing nut × 1 | 9 | 9 | covered",
    "M4 screw × 1 | 9 | 9 | covered",
    "Power lead × 1 | 10 | 10 | covered",
    "Fabric cord × 2 m | 0 | 0 | not needed",
    "Plug × 1 | 0 | 0 | not needed",
    "Cast iron base × 1 | 10 | 8 | buy 2",
    "Wall light | 6 | 0 | build 6",
    "Lamp head × 1 | 6 | 0 | build 6",
    "Enamel shade × 1 | 6 | 3 | buy 3",
    "Bulb holder × 1 | 6 | 6 | covered",
    "M4 screw × 2 | 12 | 12 | covered",
    "Swing arm × 1 | 6 | 0 | build 6",
    "Brass tube × 35 cm | 210 | 75 | buy 135 cm",
    "Tension spring × 2 | 12 | 0 | buy 12",
    "Pivot joint × 1 | 6 | 0 | build 6",
    "Wing nut × 1 | 6 | 6 | covered",
    "M4 screw × 1 | 6 | 6 | covered",
    "Wall plate × 1 | 6 | 6 | covered",
    "M4 screw × 4 | 24 | 24 | covered",
    "Triple pendant | 5 | 0 | build 5",
    "Lamp head × 3 | 15 | 0 | build 15",
    "Enamel shade × 1 | 15 | 0 | buy 15",
    "Bulb holder × 1 | 15 | 13 | buy 2",
    "M4 screw × 2 | 30 | 1 | buy 29",
    "Fabric cord × 3 m | 15 | 15 | covered",
    "Ceiling rose × 1 | 5 | 5 | covered",
  ]
}
