// Asks how many of an order's products are going, and sends them after a yes.
import widgets/dialog
import ../edits
import ../figures
import ../rules/item { Count, Id, Item }
import ../rules/movements { Unsendable }
import ../rules/order { Order }
import ../rules/plan { Counts }
import ../rules/workshop { Workshop }
import ../store
import ../typing
import ../wording { amount }
import ./order_status { ShortageLists, shortages_of }

// It keeps the workshop as the owner saw it, whatever another window does meanwhile.
data Question { seen: Workshop, order: Order, is_ready: Bool, is_first: Bool }

var question: Question? = none
var confirmed: Counts? = none
var problem: Unsendable? = none

pub action send(id: Id) {
  skip if running

  seen = copy store.shop
  order = copy (seen.find_order(id) else return)
  is_first = figures.served.shares.first()?.order.id == id
  @question = Question { seen, order, is_ready: figures.standing_of(id) == :ready, is_first }
  @problem = none
  while @question is not none {
    going = await wait_for_yes() else return
    edits.send_order(seen, id, going) catch refusal {
      @problem = refusal
      continue
    }

    @question = none
  }
}

// Returns the numbers that the owner says yes to, or none if they cancel.
pub fn wait_for_yes() -> Counts? {
  @confirmed = none
  await until @confirmed is not none or @question is none
  @confirmed
}

pub view SendDialog() {
  if @question is some(asked) {
    <dialog.AlertDialog aria-label="Send {asked.order.name}" on.close={@question = none}>
      <Numbers asked={asked}/>
    </dialog.AlertDialog>
  }
}

// Its number is none while what's typed isn't a count.
data Entry { product: Item, wanted: Count, number: Count? }

fn first_entries(asked: Question) -> List<Entry> {
  asked.seen.products().filter_map(product => {
    wanted = asked.order.quantity(product.id)
    if wanted == 0 { return none }
    Entry { product, wanted, number: if asked.is_ready { wanted } else { 0 } }
  })
}

// Enter only moves on to the next field, since the other numbers may not be right yet.
view Numbers(asked: Question) {
  var entries = first_entries(asked)

  fn say_yes() {
    var going = Counts()
    for entry in @entries {
      going[entry.product.id] = entry.number else {
        @problem = :out_of_range(entry.product.id)
        return
      }
    }

    @confirmed = going
  }

  <form novalidate on.submit={say_yes()}>
    <h2>"How many have been built and sent for “{asked.order.name}”?"</h2>
    <p class="muted">"What they use comes off the shelves. The rest stay on order."</p>
    <div class="entries">
      for at, entry in @entries key entry.product.id {
        <label>
          <span class="product-name">{entry.product.name}</span>
          <input
            id="going-{at}"
            inputmode="numeric"
            autocomplete="off"
            aria-label="{entry.product.name} going"
            aria-invalid={@problem is some(:out_of_range(id)) and id == entry.product.id}
            autofocus={at == 0 and not asked.is_ready}
            value={edit @entries[at].number}
            on.focus={typing.select_all()}
            on.input={@problem = none}
            on.keydown.enter.prevent={Window.focus("going-{at + 1}")}
          />
          <span class="muted wanted">"of {amount(entry.wanted, entry.product)}"</span>
        </label>
      }
    </div>
    if @problem is some(why) { <Refused asked={asked} why={why}/> }
    <footer>
      <button type="button" on.click={@question = none}>"Cancel"</button>
      <button id="going-{@entries.size}" class="primary" autofocus={asked.is_ready}>
        "Yes, it's sent"
      </button>
    </footer>
  </form>
}

// Under a long list of products, it could appear out of sight.
view Refused(asked: Question, why: Unsendable) {
  <div
    id="refused"
    class="alert warning"
    role="alert"
    on.mount={Window.scroll_into_view("refused")}
  >
    match why {
      :out_of_range(id) => {
        most = asked.order.quantity(id).with_commas()
        <p>"For {asked.seen.item(id).name}, enter a whole number from 0 to {most}."</p>
      }
      :nothing => <p>"Enter at least 1 of something to send."</p>
      :lacking(items, plan) => {
        <p>
          "There isn't the stock to make these, so nothing was sent."
          if not asked.is_first { " Earlier orders keep their shares." }
        </p>
        <ShortageLists shortages={shortages_of(items, plan)}/>
      }
    }
  </div>
}
