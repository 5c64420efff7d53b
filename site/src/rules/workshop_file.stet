// Opens a workshop's file, which may have been edited by hand.
import json
import unicode
import ./edit_terms { are_well_named, have_names }
import ./workshop { Workshop }

pub type BadFile = not_a_workshop | blank_name | shared_name(Text) | blank_order_name

// Workshop's own claims are tested as it's decoded. Its names are tested here instead, so that a
// browser which has already saved bad ones can still read its workshop.
pub fn read_workshop(text: Str) -> Workshop {
  claim if json.decode_strict<Workshop>(text) returns decoded {
    succeeds == (are_well_named(decoded.items) and have_names(decoded.orders))
      and if succeeds { identical(result, decoded) }
  } else {
    fails
  }

  claim if succeeds { are_well_named(result.items) and have_names(result.orders) }

  shop = json.decode_strict<Workshop>(text) catch _ { fail BadFile.not_a_workshop }
  check_names(shop)
  if shop.orders.any(order => unicode.trim(order.name).is_empty()) { fail BadFile.blank_order_name }
  shop
}

fn check_names(shop: Workshop) {
  claim succeeds == are_well_named(shop.items)

  items = shop.items
  var keys = List<Text>()
  for at, item in items {
    // The names so far are good, and `keys` has each of them.
    invariant keys.size == at
      and every done in 0..at { keys[done] == unicode.name_key(items[done].name) }
    invariant are_well_named(items[..at])

    if unicode.trim(item.name).is_empty() { fail BadFile.blank_name }
    key = unicode.name_key(item.name)
    if keys.has(key) { fail BadFile.shared_name(unicode.trim(item.name)) }
    keys.push(key)
  }
}
