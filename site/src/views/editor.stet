// Everything about one item. A change here shows in every product that uses it.
import ../edits
import ../rules/item { Item, Kind }
import ./capacity { Capacity }
import ./contents { Contents }
import ./editor_frame { DeleteButton, EditorFrame }
import ./kind_icon { KindIcon }
import ./stepper { Stepper }
import ./uses { Uses }

pub view Editor(item: Item) {
  <EditorFrame title={item.name}>
    view icon() { <KindIcon kind={item.kind}/> }
    <Basics item={item}/>
    if item.kind == :part { <Buying part={item}/> } else { <Contents assembly={item}/> }
    if not item.contents.is_empty() { <section><Capacity id={item.id} is_in_full/></section> }
    <Uses item={item}/>
    <section><DeleteButton label="Delete everywhere" on.click={edits.delete(item.id)}/></section>
  </EditorFrame>
}

view Basics(item: Item) {
  <div class="fields">
    <label>"Name" <input value={item.name} on.change={edits.change(item.id, :name(value))}/></label>
    <label>
      "Kind"
      <select value={item.kind} on.change={edits.change(item.id, :kind(value))}>
        for kind in Kind.all { <option value={kind.name}>{kind.label}</option> }
      </select>
    </label>
  </div>
  <div class="on-shelf">
    if item.kind == :part { "In stock" } else { "Finished and in stock" }
    <Stepper
      label="Stock"
      number={item.stock}
      on.change={edits.change(item.id, :stock(value))}
      on.step={edits.step_stock(item.id, value)}
    />
  </div>
}

view Buying(part: Item) {
  <section class="fields">
    <label>
      "Pack size"
      <input
        inputmode="numeric"
        value={part.pack_size}
        on.change={edits.change(part.id, :pack_size(value))}
      />
    </label>
    <label>
      "Counted in"
      <input
        placeholder="pieces"
        maxlength="8"
        value={part.unit}
        on.change={edits.change(part.id, :unit(value))}
      />
    </label>
    <label>
      "Supplier"
      <input value={part.supplier} on.change={edits.change(part.id, :supplier(value))}/>
    </label>
    <label>
      "Pack price"
      <input
        inputmode="decimal"
        value={part.pack_price}
        on.change={edits.change(part.id, :pack_price(value))}
      />
    </label>
  </section>
}
