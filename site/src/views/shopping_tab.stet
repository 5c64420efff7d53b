// What to buy for all the orders, by supplier.
import browser
import icons { Icon }
import extra/data_table { column }
import widgets/toasts
import ../edits
import ../figures
import ../rules/item { Money }
import ../rules/movements { Delivery }
import ../rules/shopping { Purchase }
import ../selection
import ../shopping_text { Line, as_csv, as_message }
import ./item_link { ItemLink }
import ./shopping_notes { NothingToBuy, Sum, Total, EmptyAssembliesWarning }
import ../warnings { warn }
import ../wording

pub view ShoppingTab() {
  <div class="stack shopping">
    <EmptyAssembliesWarning/>
    if figures.lines.is_empty() { <NothingToBuy/> } else { <ShoppingTable/> }
  </div>
}

// Beside the editor, there's no room for how the packs were worked out.
fn columns_for(is_beside_editor: Bool) -> List<data_table.Column> {
  all = [
    column("name", "Part", cell_class: "wrap"),
    column("supplier", "Supplier", hidden: true),
    column("buy", "Buy", sortable: false, cell_class: "wrap"),
    column("needed_by", "Needed by", cell_class: "wrap"),
    column("needed", "Needed", cell_class: "wide-only"),
    column("stock", "On the shelf", cell_class: "wide-only"),
    column("short", "Short"),
    column("spare", "Left over", cell_class: "wide-only"),
    column("cost", "Cost", cell_class: "card-top"),
  ]

  all.filter(it => not is_beside_editor or it.field is not "needed" | "stock" | "spare")
}

// A tick says that these packs have arrived, so it goes if its line comes to ask for others.
fn tick_for(line: Line) -> Text { "{line.id} {line.name}: {line.buy}" }

// The table is outside the view, so that its ticks outlast a look at another list.
live columns = columns_for(selection.is_open)
live table = data_table.table(figures.lines, tick_for, @columns, is_paged: false, selectable: true)

// The lines that are delivered leave the list, and their ticks go with them.
fn receive_ticked() {
  edits.receive(@table.selected_rows()
    .map(line => Delivery { part: line.id, number: line.packs * line.pack_size }))
}

view ShoppingTable() {
  <div class="row">
    <Total/>
    <button class="ghost end" aria-label="Copy" on.click={copy_list()}>
      <Icon name={icons.copy_icon}/><span class="wide-only">"Copy"</span>
    </button>
    <button class="ghost" aria-label="Download CSV" on.click={download_list()}>
      <Icon name={icons.download}/><span class="wide-only">"Download CSV"</span>
    </button>
    <button disabled={@table.selected.is_empty()} on.click={receive_ticked()}>
      <Icon name={icons.package_plus}/>"Put ticked parts on the shelves"
    </button>
  </div>
  <data_table.GroupedTable table={@table} label="Parts to buy" group_by="supplier">
    view cell(line, field) { <Cell line={line} field={field}/> }
    view subtotal(group, field) {
      if field == "cost" {
        <span class="subtotal"><Sum purchases={purchases_from(group.name)}/></span>
      }
    }
  </data_table.GroupedTable>
}

view Cell(line: Line, field: Str) {
  match field {
    "name" => <span class="part"><ItemLink id={line.id} name={line.name}/></span>
    "buy" => <b class="buy">{line.buy}</b>
    "needed_by" => <span class="needed-by">{line.needed_by.map(wording.date) else ""}</span>
    "needed" => "{wording.with_unit(line.needed, line.unit)}"
    "stock" => "{wording.with_unit(line.stock, line.unit)}"
    "short" => "{wording.with_unit(line.short, line.unit)}"
    "spare" => "{wording.with_unit(line.spare, line.unit)}"
    else => <Cost cost={line.cost}/>
  }
}

view Cost(cost: Money?) {
  if cost is some(known) { {wording.money(known)} } else { <span class="muted">"no price"</span> }
}

fn purchases_from(supplier: Str) -> List<Purchase> {
  ids = figures.lines.filter(line => line.supplier == supplier).map(line => line.id)
  figures.purchases.filter(purchase => ids.has(purchase.part.id))
}

fn download_list() {
  Files.download(File([as_csv(figures.lines, figures.empty_assemblies)], "shopping-list.csv"))
}

action copy_list() {
  skip if running

  if await Clipboard.write(as_message(figures.lines, figures.empty_assemblies)) {
    toasts.show("The list is copied.", kind: :success)
  } else {
    warn("This browser wouldn't copy the list.")
  }
}
