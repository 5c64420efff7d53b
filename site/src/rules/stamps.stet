// Tells whether a save is part of what's saved now, or was saved over.
import json { Json }

// Each save is numbered one higher than the one that it was made from.
pub data Stamp { window: Text, number: Int }
pub Stamp is Json

// A saved workshop carries each window's latest stamp, oldest first, for this many windows.
pub const max_windows = 50

pub type Fate = kept | lost | too_old_to_tell

// The stamps for a save that `window` makes from one that had these.
pub fn stamped(stamps: [Stamp], window: Str, most: Size = max_windows) -> List<Stamp> {
  var next = stamps.filter(stamp => stamp.window != window)
  next.push(Stamp { window, number: (stamps.last()?.number else 0) + 1 })
  if next.size > most { next.remove(0) }
  next
}

pub fn fate_of(save: Stamp, stamps: [Stamp], most: Size = max_windows) -> Fate {
  if stamps.any(it => it.window == save.window and it.number >= save.number) { return :kept }
  is_too_old = stamps.size >= most and stamps.all(it => it.number > save.number)
  if is_too_old { :too_old_to_tell } else { :lost }
}
