// Compares runs of edits with a plain model. This covers what the claims leave out: which refusal
// is given, and the order of the products and of each assembly's contents, which decides who gets
// the stock.
import ./item { Id, Kind }
import ./workshop { Refusal, Workshop }

type Name = a | b | c | d | e
type Few = Int where 1 <= it <= 3
type Wanted = Int where 0 <= it <= 2
type Customer = Int where 0 <= it <= 1

type Edit =
  | add(Name, Kind)
  | set_kind(Name, Kind)
  | nest(Name, Name, Few)
  | add_inside(Name, Name, Kind, Few)
  | take_out(Name, Name)
  | delete(Name)
  | order(Customer, Name, Wanted)

// The model knows items by name, and keeps everything in the order that it was entered.
data Entry { kind: Kind, inside: List<(Name, Int)> = [], wanted: [Int; 2] = [0, 0] }
type Model = Map<Name, Entry>

fn reaches(model: Model, from: Name, to: Name) -> Bool {
  from == to or model[from].inside.any(line => reaches(model, line.0, to))
}

fn edited(take model: Model, step: Edit) -> Model fails Refusal {
  match step {
    :add(name, kind) => {
      if model.has(name) { fail Refusal.name_taken }
      model[name] = Entry { kind }
    }
    :set_kind(name, kind) => {
      if not model.has(name) { fail Refusal.gone }
      if kind == :part and not model[name].inside.is_empty() { fail Refusal.part_with_contents }
      model[name].kind = kind
      if kind != :product { model[name].wanted = [0, 0] }
    }
    :nest(parent, child, quantity) => {
      if not model.has(parent) or not model.has(child) { fail Refusal.gone }
      if model[parent].kind == :part { fail Refusal.part_with_contents }
      if reaches(model, child, parent) { fail Refusal.inside_itself }
      edit inside = model[parent].inside
      if inside.find_where(line => line.0 == child) is some(at) {
        inside[at] = (child, quantity)
      } else {
        inside.push((child, quantity))
      }
    }
    :add_inside(parent, child, kind, quantity) => {
      if not model.has(parent) { fail Refusal.gone }
      if model[parent].inside.any(line => line.0 == child) { fail Refusal.already_inside }
      if not model.has(child) { model[child] = Entry { kind } }
      return edited(model, :nest(parent, child, quantity))
    }
    :take_out(parent, child) => {
      if not model.has(parent) { fail Refusal.gone }
      model[parent].inside.retain(line => line.0 != child)
    }
    :order(customer, name, number) => {
      if not model.has(name) { fail Refusal.gone }
      if model[name].kind != :product { fail Refusal.not_a_product }
      model[name].wanted[customer] = number
    }
    :delete(name) => {
      if not model.has(name) { fail Refusal.gone }
      model.retain((other, _) => other != name)
      for other in model.keys() { model[other].inside.retain(line => line.0 != name) }
    }
  }

  model
}

const no_such_id = 9999

fn id(shop: Workshop, name: Name) -> Id { shop.named(name.name)?.id else no_such_id }

fn apply(edit shop: Workshop, step: Edit) {
  match step {
    :add(name, kind) => _ = shop.add(name.name, kind)
    :set_kind(name, kind) => shop.change(id(shop, name), :kind(kind))
    :nest(parent, child, quantity) => shop.nest(id(shop, parent), id(shop, child), quantity)
    :add_inside(parent, child, kind, quantity) =>
      shop.add_inside(id(shop, parent), " {child.name} ", kind, quantity)
    :take_out(parent, child) => shop.take_out(id(shop, parent), id(shop, child))
    :order(customer, name, number) =>
      shop.change_order(shop.orders[customer].id, :quantity(id(shop, name), number))
    :delete(name) => shop.delete(id(shop, name))
  }
}

test "edits agree with a plain model" (steps: [Edit; 40]) {
  var shop = Workshop(), model = Model()
  for _ in 0..2 { _ = shop.add_order("Customer") }
  for step in Name.all.map(name => Edit.add(name, :product)) + steps {
    expected: Refusal? = {
      model = edited(copy model, step)
      none
    } catch refusal {
      some(refusal)
    }

    given: Refusal? = {
      apply(edit shop, step)
      none
    } catch refusal {
      some(refusal)
    }

    expect given == expected and shop.items.size == model.size
    expect shop.products().map(item => item.name)
      == model.filter((_, entry) => entry.kind == :product).keys().map(name => "{name.name}")
    for name, entry in model {
      item = shop.item(id(shop, name))
      expect item.kind == entry.kind
      expect shop.orders.map(order => Int(order.quantity(item.id))) == entry.wanted
      expect item.contents.map((inner, quantity) => "{quantity} {shop.item(inner).name}")
        == entry.inside.map(((inner, quantity)) => "{quantity} {inner.name}")
    }
  }
}
