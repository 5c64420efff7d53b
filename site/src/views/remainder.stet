import ../rules/item { Item }
import ../wording { amount }

// Says what has to be done about the `short` of an item that the shelves can't supply.
pub view Remainder(item: Item, needed: Int, short: Int) {
  if needed == 0 {
    <span class="tag unneeded">"not needed"</span>
  } else if short == 0 {
    <span class="tag from-shelf">"covered"</span>
  } else if item.kind == :part {
    <span class="tag to-buy">"buy {amount(short, item)}"</span>
  } else if item.contents.is_empty() {
    <span class="tag no-contents">"no contents"</span>
  } else {
    <span class="tag to-build">"build {short.with_commas()}"</span>
  }
}
