// The outline, with what each branch needs and where that comes from.
import icons { Icon }
import extra/tree_view
import extra/viewers/trees
import ../figures
import ../rules/order { Order }
import ../rules/outline { Row }
import ../rules/sections { Section }
import ../rules/workshop { Workshop }
import ../selection
import ../store
import ../wording { amount }
import ./kind_icon { KindIcon }
import ./order_status { Badges }
import ./remainder { Remainder }
import ./too_many { TooManyWarning }

pub view OutlineTab() {
  if store.shop.products().is_empty() and store.shop.orders.is_empty() {
    <p class="empty">"Each product unfolds here into its assemblies and parts."</p>
  } else if figures.unfolded is some(unfolded) {
    <OutlineTree unfolded={unfolded}/>
  } else {
    <TooManyWarning/>
  }
}

view OutlineTree(unfolded: [Section]) {
  live nodes = nodes_of(unfolded)
  live branches = as_tree(@nodes, store.shop)
  live tree = tree_view.tree(
    @branches,
    selected: selection.row,
    selects_branches: true,
    on.select: select(value),
  )

  fn select(id: Str) {
    position = trees.find(@branches, id) else return
    match @nodes[position].shows {
      :heading(order) => selection.open(:order(order.id), from_row: id)
      :branch(row) => selection.open(:item(row.item), from_row: id)
    }
  }

  <div class="outline">
    <div class="headings eyebrow" aria-hidden="true">
      <span class="name">"Item"</span>
      <span class="bar-room"></span>
      <span class="figure">"Needed"</span>
      <span class="figure">"From shelf"</span>
      <span class="rest">"The rest"</span>
    </div>
    <tree_view.Rows tree={@tree} label="Orders, products and their contents">
      view row(it) {
        <tree_view.TreeRow tree={@tree} row={it}>
          if @nodes.get(it.position) is some(node) {
            match node.shows {
              :heading(order) => <OrderHeading order={order}/>
              :branch(row) => <Branch row={row}/>
            }
          }
        </tree_view.TreeRow>
      }
    </tree_view.Rows>
    if figures.is_cut_off {
      <p class="alert">
        "Only the first {figures.max_rows.with_commas()} rows are shown. The totals count them all."
      </p>
    }
  </div>
}

type Content = heading(Order) | branch(Row)
data Node { id: Text, parent: Text?, shows: Content }

// A row is known by its order and its path, so that it stays open or closed while others come and
// go.
fn nodes_of(unfolded: [Section]) -> List<Node> {
  var nodes = List<Node>()
  for section in unfolded {
    var top: Text? = none
    if section.order is some(order) {
      id = "order {order.id}"
      nodes.push(Node { id, parent: none, shows: :heading(order) })
      top = id
    }

    first = nodes.size
    for row in section.outline.rows {
      parent = if row.link is some(link) {
        some(copy nodes[first + link.parent].id)
      } else {
        copy top
      }

      nodes.push(Node { id: "{parent else ""}/{row.item}", parent, shows: :branch(row) })
    }
  }

  nodes
}

fn as_tree(nodes: [Node], shop: Workshop) -> trees.Tree {
  trees.from_records(
    nodes,
    node => trees.Item {
      id: node.id,
      label: match node.shows {
        :heading(order) => order.name
        :branch(row) => shop.item(row.item).name
      },
      starts_open: true,
    },
    node => node.parent,
  )
}

view OrderHeading(order: Order) {
  <span class="order-heading">
    <span class="name">
      <Icon name={icons.clipboard_list}/>
      <span class="words" class.chosen={selection.order?.id == order.id}>{order.name}</span>
      if order.due is some(due) {
        <span class="times wide-only">" due {wording.date(due)}"</span>
      }
    </span>
    <span class="sr-only">", "</span>
    <Badges order={order}/>
  </span>
}

view Branch(row: Row) {
  item = store.shop.find(row.item) else return
  is_bought = item.kind == :part

  <span class="branch is-{item.kind.name}" class.idle={row.needed == 0}>
    <span class="name">
      <KindIcon kind={item.kind}/>
      <span class="words" class.chosen={selection.item?.id == item.id}>{item.name}</span>
      if row.link is some(link) {
        <span class="times">" × {amount(link.quantity, item)}"</span>
      }
    </span>
    <span class="bar bar-room" aria-hidden="true">
      <span class="from-shelf" style.flex-grow={row.from_shelf}></span>
      <span
        class={if is_bought { "to-buy" } else { "to-build" }}
        style.flex-grow={row.short()}
      ></span>
    </span>
    <span class="sr-only">", needed: "</span>
    <span class="figure needed">{row.needed.with_commas()}</span>
    <span class="sr-only">", from the shelf: "</span>
    <span class="figure taken" class.from-shelf={row.from_shelf > 0}>
      {row.from_shelf.with_commas()}
    </span>
    <span class="sr-only">", "</span>
    <span class="rest"><Remainder item={item} needed={row.needed} short={row.short()}/></span>
  </span>
}
