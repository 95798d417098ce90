// Gives second slots to the jobs that failures have left with one.

import ./booking { Booking }
import ./far_search { Shortcuts }
import ./placement { Backups, Round, running }
import ./ticks { Tick }
import ./timetable { Timetable }

// The length of the backups that were booked, and the part of it that others already held.
pub data BackupTime { ticks: i128 = 0, saved: i128 = 0 }

// Runs both rounds over these jobs, and changes those that there's room for.
pub fn restore(
  edit timetable: Timetable,
  edit shortcuts: [Shortcuts],
  backups: Backups,
  now: Tick,
  edit jobs: [Booking],
) -> BackupTime {
  var added = BackupTime {}
  for round in Round.all {
    for edit booked in jobs {
      if booked.status == :protected { continue }
      take_turn(edit timetable, edit shortcuts, backups, now, round, edit booked, edit added)
    }
  }

  added
}

fn take_turn(
  edit timetable: Timetable,
  edit shortcuts: [Shortcuts],
  backups: Backups,
  now: Tick,
  round: Round,
  edit booked: Booking,
  edit added: BackupTime,
) {
  kept = booked.running_slot()
  found = timetable.place_beside(edit shortcuts, backups, booked.job, now, kept, round) else return
  restored = Booking.new(booked.id, booked.job, found.primary, found.backup)
  match round {
    :primary_before => {
      // The kept slot was held outright, and is booked again as a backup that others may share.
      timetable.release(edit shortcuts, running(booked), now)
      timetable.book(edit shortcuts, backups, restored)
    }
    :backup_after => {
      timetable.reserve(edit shortcuts, backups.spare(restored))
      added.ticks += booked.job.length
      added.saved += found.shared
    }
  }

  booked = restored
}
