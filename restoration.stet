// Gives second slots to the jobs that failures have left with one.

import ./booking { Booking }
import ./far_search { Shortcuts }
import ./placement { Backups, running }
import ./ticks { Tick }
import ./timetable { Timetable }

// Gives each of these jobs that has one slot its turn, and changes those that there's room for.
pub fn run_round(
  edit timetable: Timetable,
  edit shortcuts: [Shortcuts],
  backups: Backups,
  now: Tick,
  edit jobs: [Booking],
) {
  for edit booked in jobs {
    found =
      timetable.place_beside(edit shortcuts, booked.job, now, booked.running_slot()) else continue
    restored = Booking.new(booked.id, booked.job, found.primary, found.backup)

    // The kept slot was held outright, and is booked again as a backup that others may share.
    timetable.release(edit shortcuts, running(booked), now)
    timetable.book(edit shortcuts, backups, restored)
    booked = restored
  }
}
