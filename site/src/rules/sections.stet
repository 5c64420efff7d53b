// The whole outline: each order in turn, and then the products that are on no order.
import ./book { Share }
import ./order { Order }
import ./outline { Demand, Outline, outline_of }
import ./plan { Counts }
import ./workshop { Workshop }

// `order` is none for the products that are on no order.
pub data Section { order: Order?, outline: Outline }

// It ends with the section that passes `max_rows`, if one does.
pub fn sections_of(shop: Workshop, shares: [Share], max_rows: Size) -> List<Section> {
  var sections = List<Section>(), room = max_rows
  for share in shares {
    products = share.order.wants.filter((_, number) => number > 0)
    unfolded = outline_of(shop, Demand { products, earlier: share.earlier }, room)
    room -= unfolded.rows.size
    is_cut_off = unfolded.is_cut_off
    sections.push(Section { order: share.order, outline: unfolded })
    if is_cut_off { return sections }
  }

  rest = Demand { products: on_no_order(shop), earlier: Counts() }
  sections.push(Section { order: none, outline: outline_of(shop, rest, room) })
  sections
}

fn on_no_order(shop: Workshop) -> Counts {
  var products = Counts()
  for item in shop.items {
    if item.kind == :product and shop.orders.all(order => order.quantity(item.id) == 0) {
      products[item.id] = 0
    }
  }

  products
}
