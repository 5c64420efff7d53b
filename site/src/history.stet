// Undo and Redo, for the edits that this window has made since another last saved.
import extra/undo
import ./store { Saved }

pub type Direction = undo | redo

var steps = undo.History<Saved>.new(max_steps: 200)

pub live can_undo = @steps.can_undo()
pub live can_redo = @steps.can_redo()

// Saves a change as one step to undo. One that's refused, or changes nothing, isn't a step.
pub fn save_as_step<R: Owned, E>(make_change: pure fn(edit Saved) -> R fails E) -> R fails E {
  (before, answer) = store.save(make_change)
  if store.differs_from(before) { @steps.record(before) }
  answer
}

pub fn go(direction: Direction) {
  // If this finds a save that the window had missed, the steps are forgotten before one is taken.
  var saved = store.newest()
  has_moved = match direction {
    :undo => @steps.undo(edit saved)
    :redo => @steps.redo(edit saved)
  }

  if has_moved { store.save(it => it = copy saved) }
}

pub fn forget() { @steps.clear() }
