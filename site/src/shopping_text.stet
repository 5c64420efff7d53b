// The shopping list as rows for a table, a message or a spreadsheet.
import csv
import fields
import locale
import time { Date }
import ./rules/book { Share, needed_by }
import ./rules/item { Id, Item, Money }
import ./rules/shopping { Purchase }
import ./wording { amount }

pub data Line {
  key id: Id,
  name: Text,
  supplier: Text,
  unit: Text,
  needed: Int,
  stock: Int,
  short: Int,
  packs: Int,
  pack_size: Int,
  buy: Text,
  spare: Int,
  cost: Money?,
  needed_by: Date?,
}

pub Line is fields.Fields

// The lines come sorted by supplier, and then by name.
pub fn lines_of(list: [Purchase], shares: [Share]) -> List<Line> {
  var lines = list.map(purchase => line_of(purchase, shares))
  locale.sort_by(edit lines, line => line.name)
  locale.sort_by(edit lines, line => line.supplier)
  lines
}

fn line_of(purchase: Purchase, shares: [Share]) -> Line {
  part = purchase.part
  Line {
    id: part.id,
    name: part.name,
    supplier: if part.supplier.is_empty() { "Any supplier" } else { part.supplier },
    unit: part.unit,
    needed: part.stock + purchase.short,
    stock: part.stock,
    short: purchase.short,
    packs: purchase.packs,
    pack_size: part.pack_size,
    buy: what_to_ask_for(purchase),
    spare: purchase.spare(),
    cost: purchase.cost(),
    needed_by: needed_by(shares, part.id),
  }
}

fn what_to_ask_for(purchase: Purchase) -> Text {
  part = purchase.part
  if part.pack_size == 1 { return amount(purchase.packs, part) }
  "{purchase.packs.with_noun("pack", "packs")} of {amount(part.pack_size, part)}"
}

pub fn empty_assemblies_warning(empty_assemblies: [Item]) -> Text? {
  if empty_assemblies.is_empty() { return none }
  names = empty_assemblies.map(item => item.name).join(", ")
  "This list isn't complete, since nothing is listed inside: {names}."
}

pub fn as_message(lines: [Line], empty_assemblies: [Item]) -> Text {
  var sections = Map<Text, Text>()
  for line in lines {
    deadline = line.needed_by.map(day => ", needed by {wording.date(day)}") else ""
    sections.get_or_insert(line.supplier, line.supplier)
      .add("\n- {line.name}: {line.buy}{deadline}")
  }

  var paragraphs = sections.values()
  if empty_assemblies_warning(empty_assemblies) is some(warning) { paragraphs.push(warning) }
  paragraphs.join("\n\n")
}

pub fn as_csv(lines: [Line], empty_assemblies: [Item]) -> Text {
  var sheet = csv.Writer.for_people(',', [:words, :words, :words])
  sheet.write_row(["Supplier", "Part", "Unit", "Short", "Pack size", "Packs", "Cost", "Needed by"])
  for line in lines {
    cost = line.cost.map(cost => "{cost}") else ""
    sheet.write_row([
      line.supplier,
      line.name,
      line.unit,
      "{line.short}",
      "{line.pack_size}",
      "{line.packs}",
      cost,
      line.needed_by.map(day => "{day}") else "",
    ])
  }

  if empty_assemblies_warning(empty_assemblies) is some(warning) {
    sheet.write_row([warning, "", "", "", "", "", "", ""])
  }

  // Excel needs this mark to read the file as UTF-8.
  "\u{feff}{sheet.take_text()}"
}
