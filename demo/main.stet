// A feed barge's four controllers close its valves. One of them dies partway through. The
// shift is then run again with restoring, and a second one dies.

import backupslots { Booking, Job, Scheduler, Slot }

const controllers = 4
const horizon = 24  // A tick is a second.

// Valve A is the first, and so on.
const closings = [
  Job { length: 6, deadline: 18 },
  Job { length: 6, deadline: 18 },
  Job { length: 4, deadline: 18 },
  Job { length: 6, deadline: 18 },
  Job { ready: 4, length: 6, deadline: 24 },
  Job { ready: 6, length: 5, deadline: 24 },
  Job { ready: 6, length: 6, deadline: 24 },
  Job { ready: 6, length: 6, deadline: 24 },
  Job { ready: 6, length: 6, deadline: 20 },
]

fn main() {
  var barge = Scheduler.new(controllers)

  // The scheduler numbers the jobs that it accepts from 0, so their ids index this list.
  var valves = List<Char>()
  for index, closing in closings {
    valve = Char(u8('A' + index))
    _ = barge.admit(closing) catch refusal {
      Console.print("Valve {valve} is refused: {refusal}.")
      continue
    }

    valves.push(valve)
  }

  Console.print(
    "\nA capital will run, a small letter is a backup, and a digit counts shared backups."
  )
  draw(barge, valves)

  Console.print("")
  report(barge.advance_to(5), valves)
  impact = barge.fail_processor(1)
  Console.print("Controller 1 dies at 5 s.")
  Console.print("Backups called on: {names(impact.activated, valves)}")
  Console.print("Backups given up: {names(impact.unprotected, valves)}\n")
  draw(barge, valves)
  after_failure = copy barge

  Console.print("")
  report(barge.advance_to(horizon), valves)
  totals = barge.totals
  Console.print("\nSharing saved {totals.saved_ticks} of {totals.backup_ticks} s of backup time.")

  var separate = Scheduler.new(controllers, :separate)
  for closing in closings {
    _ = separate.admit(closing) catch _ {}
  }

  Console.print("Without it, {separate.totals.accepted} valves would fit instead of {valves.size}.")
  replay_with_restoring(after_failure, valves)
}

fn replay_with_restoring(take barge: Scheduler, valves: [Char]) {
  Console.print("\nBack at 5 s, {barge.unprotected_count} valves have only one slot.")
  var unrestored = copy barge
  restore(edit barge, valves)
  barge.repair(1)
  Console.print("Controller 1 is repaired.")
  restore(edit barge, valves)
  Console.print("")
  draw(barge, valves)

  unrestored.repair(1)
  Console.print("\nIf controller 0 dies now:")
  Console.print("Lost without restoring: {names(unrestored.fail_processor(0).lost, valves)}")
  Console.print("Lost with restoring: {names(barge.fail_processor(0).lost, valves)}")
}

fn restore(edit barge: Scheduler, valves: [Char]) {
  restored = names(barge.restore(), valves)
  Console.print("Restored: {restored}. That leaves {barge.unprotected_count} with one slot.")
}

fn report(finished: [Booking], valves: [Char]) {
  for booking in finished {
    ran = booking.running_slot()
    by = if booking.status == :backup_only { ", by its backup" } else { "" }
    Console.print(
      "Valve {valves[booking.id]} is closed at {ran.end} s (due {booking.job.deadline}){by}."
    )
  }
}

fn names(bookings: [Booking], valves: [Char]) -> Text {
  if bookings.is_empty() { return "none" }
  bookings.map(booking => "{valves[booking.id]}").join(", ")
}

fn draw(barge: Scheduler, valves: [Char]) {
  bookings = barge.bookings()
  var ruler = " ".repeat(14)
  for tick in 0..=horizon by 6 { ruler.add("{tick}".pad_end(6)) }
  Console.print(ruler.trim_end())

  for controller in 0..controllers {
    var row = "controller {controller}  "
    for tick in 0..horizon {
      row.add(
        if tick < barge.now {
          " "
        } else if not barge.is_working(controller) {
          "x"
        } else {
          cell(bookings, valves, controller, tick)
        }
      )
    }

    Console.print(row)
  }
}

fn cell(bookings: [Booking], valves: [Char], controller: Int, tick: Int) -> Text {
  if bookings.first_where(it => covers(it.running_slot(), controller, tick)) is some(running) {
    return "{valves[running.id]}"
  }

  match bookings.filter(it => it.status == :protected and covers(it.backup, controller, tick)) {
    [] => "."
    [only] => "{valves[only.id].lower_ascii()}"
    several => "{several.size}"
  }
}

fn covers(slot: Slot, controller: Int, tick: Int) -> Bool {
  slot.processor == controller and slot.start <= tick < slot.end
}
