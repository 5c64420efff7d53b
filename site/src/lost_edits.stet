// Tells the owner when one window has saved over another's edit. A busy window can't help doing so,
// since the browser shows it others' saves only once it's idle.
import page
import ./rules/stamps { Stamp, fate_of }
import ./warnings { warn }

// Each window leaves the number of its latest save under a key of its own, which no other saves
// over. So a loss is found even if that window has closed.
pub const receipt_prefix = "nested-parts-list.receipt/"

pub var this_window = page.uuid()

var latest: Stamp? = none

pub fn note_save(stamps: [Stamp]) {
  stamp = stamps.last_where(it => it.window == @this_window) else return
  @latest = stamp

  // If there's no room for it, this window still has `latest`.
  _ = Storage.set(:local, receipt_prefix + stamp.window, "{stamp.number}")
}

// It has to see the stamps that a save is made from, before that save.
pub fn look_for_losses(stamps: [Stamp]) {
  if @latest is some(own) and fate_of(own, stamps) != :kept {
    if fate_of(own, stamps) == :lost { tell("in this window") }
    throw_away_receipt(own)

    // Under the old name, its next save could pass for the one that's missing.
    (@latest, @this_window) = (none, page.uuid())
  }

  var is_any_lost = false
  for receipt in receipts() {
    fate = fate_of(receipt, stamps)
    if fate != :kept { throw_away_receipt(receipt) }

    // Every save has a stamp, so with none it wasn't a window that replaced the workshop.
    if fate == :lost and not stamps.is_empty() { is_any_lost = true }
  }

  if is_any_lost { tell("in another window, or before a reload,") }
}

fn receipts() -> List<Stamp> {
  Storage.keys(:local).filter_map(key => {
    window = try key.strip_prefix(receipt_prefix)
    Stamp { window, number: try Storage.get(:local, key)?.to_int() }
  })
}

fn throw_away_receipt(stamp: Stamp) { _ = Storage.set(:local, receipt_prefix + stamp.window, none) }

fn tell(place: Str) {
  why = "because two windows saved at once. Check your latest edits."
  warn("An edit made {place} wasn't kept, {why}", duration: 0s)
}
