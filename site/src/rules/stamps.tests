type Window = Int where 0 <= it <= 3
type Lag = Int where 0 <= it <= 3

// A save as a plain model has it, with every save that went into it.
data Version { stamps: List<Stamp> = [], made_of: List<Int> = [] }

// Each save is made from the newest one, or by a busy window from one that's up to 3 older.
test "a save is called kept or lost just as a full history says" (saves: List<(Window, Lag)>) {
  most = each(3, max_windows)
  var versions: List<Version> = [Version {}]
  var latest = Map<Int, Int>(), names = List.filled_by(4, at => "first name of {at}")
  for (window, lag) in saves {
    at = versions.size
    base = copy versions[max(at - 1 - lag, 0)]

    // As on the page, a window takes a new name once its latest save is no longer among the stamps.
    if latest.get(window) is some(own) {
      own_stamp = versions[own].stamps.last() else panic("a save has a stamp")
      if fate_of(own_stamp, base.stamps, most: most) != :kept { names[window] = "name {at}" }
    }

    stamps = stamped(base.stamps, names[window], most: most)
    made_of = base.made_of + [at]
    versions.push(Version { stamps, made_of })
    latest[window] = at
    expect stamps.size <= most
    for _, save in latest {
      stamp = versions[save].stamps.last() else panic("a save has a stamp")
      match fate_of(stamp, stamps, most: most) {
        :kept => expect made_of.has(save)
        :lost => expect not made_of.has(save)
        :too_old_to_tell => expect made_of.size >= stamp.number + most
      }
    }
  }
}
