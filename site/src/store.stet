// The workshop that's saved in this browser. Only this file reads or writes it. The edits are in
// edits.stet, and each comes here by way of history.stet.
import json { Json }
import storage
import ./example
import ./history
import ./lost_edits
import ./rules/stamps { Stamp, stamped }
import ./rules/workshop { Workshop }

pub data Saved { workshop: Workshop, is_example: Bool = false, stamps: List<Stamp> = [] }
pub Saved is Json { is_saved = true }

pub fn the_example() -> Saved {
  Saved { workshop: example.lamp_workshop(), is_example: true }
}

live slot = storage.slot(
  "nested-parts-list",
  the_example(),
  area: :unsent,
  shows_notice: false,
  on.outside_change: take_in_outside_change(),
)

// These are for drawing, and are out of date if this window has missed another's save.
pub live shop = @slot.value.workshop
pub live is_example = @slot.value.is_example
pub live is_unreadable = @slot.is_unreadable
pub live is_unsaved = @slot.has_failed

// What's saved now, even if this window had missed it. An edit doesn't need this, since `save`
// gives it the newest value. It's for deciding whether to save at all, as Undo does.
pub fn newest() -> Saved {
  @slot.read_again()
  @slot.value
}

// Whether the workshop is the example as it comes, and so holds none of the owner's work.
pub fn is_untouched() -> Bool { newest().workshop == example.lamp_workshop() }

// Changes the newest value, stamps it and saves it. It returns what was saved before, and the
// change's own answer. A change that fails saves nothing.
pub fn save<R: Owned, E>(make_change: pure fn(edit Saved) -> R fails E) -> ignorable (Saved, R)
    fails E {
  // A loss has to be found before this window's new stamp can hide it.
  @slot.read_again()
  window = copy lost_edits.this_window
  (before, answer) = @slot.change(saved => {
    was = copy saved
    made = make_change(edit saved)
    saved.stamps = copy was.stamps
    if saved != was { saved.stamps = stamped(was.stamps, window) }
    (was, made)
  })

  if saved_stamps() is some(stamps) { lost_edits.note_save(stamps) }
  (before, answer)
}

pub fn differs_from(other: Saved) -> Bool { @slot.value != other }

// It's none after a failed save, when the slot has this window's workshop and not the saved one.
fn saved_stamps() -> List<Stamp>? {
  if @slot.has_failed { none } else { @slot.value.stamps }
}

// When another window saves, the history goes, or Undo would erase that window's work.
fn take_in_outside_change() {
  history.forget()
  if saved_stamps() is some(stamps) { lost_edits.look_for_losses(stamps) }
}

// A receipt comes after its save, and may be the first sign that this window saved over that.
live receipts = storage.watch(lost_edits.receipt_prefix, on.outside_change: catch_up())

task look_on_opening { catch_up() }

fn catch_up() {
  @slot.read_again()
  if saved_stamps() is some(stamps) { lost_edits.look_for_losses(stamps) }
}
