// What day it is, and which day's recipe the address asks for.
import router
import time { Date }
import ./rules/daily { date_asked, first_day }

pub var today = read_today()

// What today was when the address was opened, so that midnight doesn't change the puzzle.
var opened_on = read_today()

// An address that names cousins opens them, whatever else it says.
live asked = if router.query("cousins") is none { router.query("day") } else { none }

// The date whose daily is open, if one is.
pub live day: Date? = @asked.map(text => date_asked(text, @opened_on) else @opened_on)
pub live is_day_unknown = @asked is some(text) and date_asked(text, @opened_on) is none

task follow_address {
  restart on @asked

  reopen()
}

// Midnight is on a whole minute in every time zone.
task follow_clock {
  loop {
    await sleep(1m - Duration.from_ms(Clock.now().ms().floor_mod(60_000)))
    look_at_clock()
  }
}

// Timers stop while a device sleeps, so whatever depends on the date calls this first.
pub fn look_at_clock() { @today = read_today() }

// Opens a date's daily, or today's if none is given. The address may name that date already, from
// before it had come, so it's read afresh either way.
pub fn open(date: Date?) {
  reopen()
  router.push(link_to(date else @today))
}

// Reads the address as if it had just been opened.
fn reopen() {
  look_at_clock()
  @opened_on = @today
}

pub fn link_to(date: Date) -> Href { "?day={date}" }

fn read_today() -> Date {
  date = time.date(Clock.now() + 1m * Window.utc_offset_minutes())
  if date < first_day { first_day } else { date }
}
