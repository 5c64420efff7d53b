// Today's date, by the owner's own calendar.
import locale

pub var date = locale.local_date(Clock.now())

// The page may stay open overnight. One long sleep would run late if the device slept too.
task follow_the_clock {
  loop {
    await sleep(1m)
    @date = locale.local_date(Clock.now())
  }
}
