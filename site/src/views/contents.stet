// What goes into an assembly, and the form that adds more.
import icons { Icon }
import locale
import text_search
import unicode
import widgets/combobox
import ../edits
import ../rules/item { Id, Item, Kind, Quantity }
import ../rules/workshop { Workshop }
import ../store
import ./item_link { ItemLink }
import ./kind_icon { KindIcon }

const max_matches = 30

pub view Contents(assembly: Item) {
  <section class="contents">
    <h3 class="eyebrow">"One is made of"</h3>
    <ul tabindex="-1">
      for id, quantity in assembly.contents {
        inner = store.shop.find(id) else continue
        <ContentLine parent={assembly.id} item={inner} quantity={quantity}/>
      }
    </ul>
    <AddForm assembly={assembly}/>
  </section>
}

view ContentLine(parent: Id, item: Item, quantity: Quantity) {
  <li>
    <input
      class="quantity"
      inputmode="numeric"
      aria-label="Quantity of {item.name}"
      value={quantity}
      on.change={edits.set_quantity(parent, item.id, value)}
    />
    <KindIcon kind={item.kind}/>
    <span class="what">
      <ItemLink id={item.id} name={item.name}/>
      if not item.unit.is_empty() { <span class="muted">" ({item.unit})"</span> }
    </span>
    <button
      class="ghost icon small"
      aria-label="Take out {item.name}"
      on.click={edits.take_out(parent, item.id)}
    >
      <Icon name={icons.circle_minus}/>
    </button>
  </li>
}

data Choice { name: Text, kind: Kind, is_new: Bool }

// Offers the items that match and could go inside, with any that has just that name first. If
// none has it, it also offers a new one.
fn choices_for(typed: Str, assembly: Item, shop: Workshop) -> List<Choice> {
  name = unicode.trim(typed)
  named = shop.named(name)?.id
  var matches = shop.items.filter(item => text_search.contains(item.name, name))
  locale.sort_by(edit matches, item => item.name)
  matches.sort_by(item => item.id != named)

  var choices = List<Choice>()
  for item in matches {
    if choices.size == max_matches { break }
    if assembly.contents.has(item.id) or shop.within(item.id).has(assembly.id) { continue }
    choices.push(Choice { name: item.name, kind: item.kind, is_new: false })
  }

  if not name.is_empty() and named is none {
    choices.push(Choice { name, kind: :part, is_new: true })
    choices.push(Choice { name, kind: :assembly, is_new: true })
  }

  choices
}

view AddForm(assembly: Item) {
  var typed = ""
  var quantity: Quantity? = 1
  var problem = ""
  live choices = choices_for(@typed, assembly, store.shop)

  fn add(name: Str, kind: Kind) {
    number = @quantity else {
      @problem = "Say how many, as a whole number."
      return
    }

    edits.add_inside(assembly.id, name, kind, number) catch refusal {
      @problem = refusal.message
      return
    }

    (@typed, @quantity, @problem) = ("", 1, "")
  }

  <form on.submit={add(copy @typed, :part)} on.input={@problem = ""}>
    <input
      class="quantity"
      inputmode="numeric"
      aria-label="How many to add"
      value={edit @quantity}
    />
    <combobox.Combobox
      class="what"
      aria-label="What to add"
      placeholder="Part or assembly"
      text={@typed}
      options={@choices}
      no_options=""
      on.input={@typed = value}
      on.pick={add(value.name, value.kind)}
    >
      view row(choice) {
        <span class="choice">
          <KindIcon kind={choice.kind}/>
          if choice.is_new { "New {choice.kind.name} “{choice.name}”" } else { "{choice.name}" }
        </span>
      }
    </combobox.Combobox>
    <button>"Add"</button>
  </form>
  if not @problem.is_empty() { <small class="danger" role="alert">{@problem}</small> }
}
