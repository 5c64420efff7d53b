// The lemmas behind sending all of an order, which then leaves the book with its whole share.
part of book

proof fn sending_all_keeps_the_turn(shop: Workshop, after: Workshop, sent: Size) {
  require sent < shop.orders.size and every at, order in shop.orders {
    if order.id == in_turn(shop.orders)[sent].id {
      identical(after.orders, shop.orders.without(at))
    }
  }

  claim identical(in_turn(after.orders), in_turn(shop.orders).without(sent))
  claim every at in 0..sent { in_turn(shop.orders)[at].id != in_turn(shop.orders)[sent].id }

  (was, now) = (in_turn(shop.orders), in_turn(after.orders))
  gone = shop.orders.find_where(order => order.id == was[sent].id) else return
  sending_all_sorts_alike(shop, gone, was, now, sent)
}

// The turn goes by dates and places, and taking one order out reorders no others.
proof fn sending_all_sorts_alike(
  shop: Workshop,
  gone: Size,
  was: [Order],
  now: [Order],
  sent: Size,
) {
  require gone < shop.orders.size and sent < was.size and identical(shop.orders[gone], was[sent])
  require is_permutation(was, shop.orders) and is_in_turn(shop.orders, was)
  require is_permutation(now, shop.orders.without(gone))
    and is_in_turn(shop.orders.without(gone), now)
  claim identical(now, was.without(sent))

  prove every a: Order {
    every b: Order {
      not (is_ahead(shop.orders, a, b) and is_ahead(shop.orders, b, a))
        and if is_ahead(shop.orders.without(gone), a, b) { is_ahead(shop.orders, a, b) }
    }
  }

  prove is_permutation(now, was.without(sent))

  same_members_sorted(now, was.without(sent), (a, b) => is_ahead(shop.orders, a, b))
}

// Orders before the one that's sent never needed its share, and those after it never had it.
proof fn sending_all_keeps_the_shares(
  shop: Workshop,
  after: Workshop,
  was: [Share],
  now: [Share],
  sent: Size,
  size: Size,
) {
  require sent < was.size and size < was.size and size <= now.size
  require is_served(shop.items, was) and is_served(after.items, now)
  require after.items.size == shop.items.size
    and every at, item in shop.items { is_sent(item, after.items[at], was[sent].plan) }
  require every at in 0..size { identical(was.without(sent)[at].order, now[at].order) }
  claim every at in 0..size {
    gets_and_lacks_the_same(shop.items, was.without(sent)[at].plan, now[at].plan)
  }

  claim every item in shop.items {
    held(was.without(sent)[..size], item.id) == held(now[..size], item.id)
  }

  if size == 0 { return }
  sending_all_keeps_the_shares(shop, after, was, now, sent, size - 1)
  its_share_is_left(shop.items, was, sent, size - 1)
  plans_agree(shop, after.items, was.without(sent)[size - 1], now[size - 1], shop.items.size)
}
