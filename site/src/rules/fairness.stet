// Proves that orders don't disturb each other: a later one never changes what an earlier one gets,
// and sending one changes nothing for the rest. None of this runs.
//
// Its lemmas are in four files. fairness_lemmas.stet is for every claim here, sending_lemmas.stet
// is for both kinds of sending, and sending_all_lemmas.stet and sending_some_lemmas.stet are each
// for one.
part of book

spec fn gets_and_lacks_the_same(items: [Item], a: Plan, b: Plan) -> Bool {
  every item in items {
    a.from_shelf(item.id) == b.from_shelf(item.id)
      and count(a.short, item.id) == count(b.short, item.id)
  }
}

// If two books start with the same `size` orders, those fare the same in both, whatever follows.
pub proof fn later_orders_change_nothing(shop: Workshop, other: Workshop, size: Size) {
  require identical(shop.items, other.items)
    and size <= serve(shop).shares.size
    and size <= other.orders.size
  require identical(in_turn(shop.orders)[..size], in_turn(other.orders)[..size])
  claim size <= serve(other).shares.size and every at in 0..size {
    gets_and_lacks_the_same(shop.items, serve(shop).shares[at].plan, serve(other).shares[at].plan)
  }

  starts_agree(shop, other, serve(shop).shares, serve(other).shares, size)
}

// Once all of an order is sent, every other keeps its turn, its share and its shortage.
pub proof fn sending_all_changes_no_other_share(
  shop: Workshop,
  sent: Size,
  going: Counts,
  after: Workshop,
) {
  require sent < serve(shop).shares.size and is_all_of(serve(shop).shares[sent].order, going)
  require after_sending(shop, serve(shop).shares[sent].order.id, going) returns rest
    and identical(rest, after)
  claim every at in 0..min(serve(shop).shares.size - 1, serve(after).shares.size) {
    is_unchanged(shop.items, serve(shop).shares.without(sent)[at], serve(after).shares[at])
  }

  // Nor does that take a book past the limit, so they're all still counted.
  claim if serve(shop).total is not none { serve(after).shares.size == serve(shop).shares.size - 1 }

  (was, now) = (serve(shop).shares, serve(after).shares)
  its_share_is_found(shop, serve(shop), sent)
  sending_all_keeps_the_turn(shop, after, sent)
  sending_all_keeps_the_shares(shop, after, was, now, sent, min(was.size - 1, now.size))
  total = serve(shop).total else return
  a_share_is_in_the_total(shop.items, was, sent, total)
  what_stays_can_be_counted(
    shop,
    after,
    total,
    was[sent].order.wants,
    was[sent].earlier,
    was[sent].plan,
  )
  prove can_count_orders(after.items, in_turn(after.orders)[..after.orders.size])
}

// The same holds once only some is sent. That order keeps its turn too, and lacks what it did.
pub proof fn sending_some_changes_no_other_share(
  shop: Workshop,
  sent: Size,
  going: Counts,
  after: Workshop,
) {
  require sent < serve(shop).shares.size and not is_all_of(serve(shop).shares[sent].order, going)
  require after_sending(shop, serve(shop).shares[sent].order.id, going) returns rest
    and identical(rest, after)
  claim every at in 0..min(serve(shop).shares.size, serve(after).shares.size) {
    if at == sent {
      is_lowered(serve(shop).shares[at].order, serve(after).shares[at].order, going)
        and lacks_the_same(shop.items, serve(shop).shares[at].plan, serve(after).shares[at].plan)
    } else {
      is_unchanged(shop.items, serve(shop).shares[at], serve(after).shares[at])
    }
  }

  claim if serve(shop).total is not none { serve(after).shares.size == serve(shop).shares.size }

  its_share_is_found(shop, serve(shop), sent)
  sending_some_keeps_the_turn(shop, after, sent, going)
  sending_some_disturbs_nothing(shop, after, serve(shop), serve(after).shares, sent, going)
}

// Whether two plans are short of the same parts and empty assemblies, and by as many.
spec fn lacks_the_same(items: [Item], a: Plan, b: Plan) -> Bool {
  every item in items {
    if item.contents.is_empty() { count(a.short, item.id) == count(b.short, item.id) }
  }
}

spec fn is_unchanged(items: [Item], was: Share, now: Share) -> Bool {
  identical(was.order, now.order) and gets_and_lacks_the_same(items, was.plan, now.plan)
}
