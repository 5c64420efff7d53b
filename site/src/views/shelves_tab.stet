// Every item once, for counting what's on the shelves.
import fields
import extra/data_table { FilterOption, column }
import ../edits
import ../figures
import ../rules/item { Id, Item, Kind }
import ../rules/plan { Plan, count }
import ../store
import ../wording { amount }
import ./item_link { ItemLink }
import ./kind_icon { KindIcon }
import ./remainder { Remainder }
import ./stepper { Stepper }

// What the table searches, filters and sorts by.
data Entry { id: Id, name: Text, kind: Kind }
pub Entry is fields.Fields

pub view ShelvesTab() {
  live entries =
    store.shop.items.map(item => Entry { id: item.id, name: item.name, kind: item.kind })
  live kinds = Kind.all.map(kind => FilterOption { value: kind.name, label: kind.label })
  live columns = [
    column("name", "Item", cell_class: "wrap"),
    column("kind", "Kind", options: @kinds, hidden: true, searchable: false),
    column("stock", "On the shelf", width: 180, cell_class: "card-top", has_data: false),
    column("needed", "Needed", numeric: true, has_data: false),
    column("free", "Not promised", numeric: true, cell_class: "wide-only", has_data: false),
    column("rest", "The rest", numeric: true, has_data: false),
  ]
  live table = data_table.table(
    @entries,
    entry => "{entry.id}",
    @columns,
    default_sort: "name",
    is_paged: false,
  )

  <div class="stack shelves">
    <div class="row">
      <data_table.Search table={@table} label="Find an item"/>
      <data_table.Filter table={@table} field="kind"/>
    </div>
    <data_table.Table
      table={@table}
      label="Every item"
      class="in-pane"
      empty="Items appear here as you add them to a product."
    >
      view cell(entry, field) {
        if store.shop.find(entry.id) is some(item) { <Cell item={item} field={field}/> }
      }
    </data_table.Table>
  </div>
}

view Cell(item: Item, field: Str) {
  match field {
    "name" => <span class="item">
      <KindIcon kind={item.kind}/><ItemLink id={item.id} name={item.name}/>
    </span>
    "stock" => <span class="stock">
      <Stepper
        label="{item.name} on the shelf"
        number={item.stock}
        on.change={edits.change(item.id, :stock(value))}
        on.step={edits.step_stock(item.id, value)}
      />
      if not item.unit.is_empty() { <span class="unit">{item.unit}</span> }
    </span>
    else => if figures.whole_plan is some(plan) {
      <PlanCell item={item} plan={plan} field={field}/>
    }
  }
}

view PlanCell(item: Item, plan: Plan, field: Str) {
  needed = count(plan.needed, item.id)

  <span class="planned">
    match field {
      "needed" => "{amount(needed, item)}"
      "free" => "{amount(item.stock - plan.from_shelf(item.id), item)}"
      else => <Remainder item={item} needed={needed} short={count(plan.short, item.id)}/>
    }
  </span>
}
