fn slot(processor: Processor, start: Tick, end: Tick) -> Slot { Slot { processor, start, end } }

// It takes up the whole of its window: ticks 0 to 5 for its primary, and 5 to 10 for its backup.
const tight = Job { length: 5, deadline: 10 }

test "a primary goes as early as it can, and its backup as late, on another processor" {
  var scheduler = Scheduler.new(2)
  booked = scheduler.admit(Job { ready: 3, length: 4, deadline: 20 })
  expect booked.primary == slot(0, 3, 7) and booked.backup == slot(1, 16, 20)
  expect scheduler.bookings() == [booked]
}

test "backups share time when their primaries are on different processors" {
  var scheduler = Scheduler.new(3)
  booked = List.filled_by(3, _ => scheduler.admit(tight))
  expect booked.map(it => it.primary.processor) == [0, 1, 2]
  expect booked.map(it => it.backup) == [slot(1, 5, 10), slot(0, 5, 10), slot(0, 5, 10)]
}

test "backups of one processor's jobs never share time" {
  var scheduler = Scheduler.new(2)
  first = scheduler.admit(Job { length: 2, deadline: 20 })
  second = scheduler.admit(Job { ready: 2, length: 2, deadline: 20 })
  expect first.primary.processor == second.primary.processor
  expect first.backup == slot(1, 18, 20) and second.backup == slot(1, 16, 18)
}

test "another primary is tried when the first can't be given a backup" {
  var scheduler = Scheduler.new(2)
  expect scheduler.admit(Job { ready: 3, length: 2, deadline: 10 }).backup == slot(1, 8, 10)
  expect scheduler.admit(Job { ready: 4, length: 3, deadline: 30 }).primary == slot(1, 4, 7)

  // Both processors are free from 0 to 3, but only processor 0 has room for a backup after that.
  booked = scheduler.admit(Job { length: 3, deadline: 10 })
  expect booked.primary == slot(1, 0, 3) and booked.backup == slot(0, 7, 10)
}

test "a refused job changes nothing" {
  var scheduler = Scheduler.new(2)
  for _ in 0..2 { _ = scheduler.admit(tight) }
  before = copy scheduler
  expect scheduler.admit(tight) fails :no_room
  expect scheduler.admit(Job { ready: 20, length: 5, deadline: 29 }) fails :too_tight
  expect scheduler.admit(Job { ready: 40, length: 1, deadline: 30 }) fails :too_tight
  expect scheduler.calendars == before.calendars and scheduler.bookings() == before.bookings()
}

test "times as large as an Int don't overflow" {
  last = Int.max_value()
  var scheduler = Scheduler.new(2)
  expect scheduler.admit(Job { length: last, deadline: last }) fails :too_tight
  expect scheduler.admit(Job { ready: last, length: last, deadline: 0 }) fails :too_tight
  huge = Job { ready: 1, length: last / 2, deadline: last }
  for _ in 0..2 { expect scheduler.admit(huge).backup.end == last }
  expect scheduler.admit(huge) fails :no_room
}

test "a success releases its backup on the tick that it ends" {
  var scheduler = Scheduler.new(2)
  booked = List.filled_by(2, _ => scheduler.admit(tight))
  late = Job { ready: 5, length: 2, deadline: 10 }
  expect scheduler.advance_to(4).is_empty()
  expect scheduler.admit(late) fails :no_room
  expect scheduler.advance_to(5) == booked
  expect scheduler.admit(late).primary == slot(0, 5, 7)
}

test "jobs finish in the order that they end, and none starts in the past" {
  var scheduler = Scheduler.new(2)
  scheduler.advance_to(100)
  long = scheduler.admit(Job { length: 9, deadline: 200 })
  short = scheduler.admit(Job { length: 2, deadline: 200 })
  expect long.primary.start == 100 and short.primary.start == 100
  expect scheduler.advance_to(150) == [short, long] and scheduler.bookings().is_empty()
  expect scheduler.admit(Job { length: 1, deadline: 151 }) fails :too_tight
}

test "a long run leaves nothing behind in the calendars" {
  var busy = Scheduler.new(3), quiet = Scheduler.new(3)
  for time in 0..=3000 by 10 {
    _ = busy.admit(Job { ready: time + 1, length: 3, deadline: time + 30 })
    busy.advance_to(time + 10)
  }

  _ = quiet.admit(Job { ready: 3001, length: 3, deadline: 3030 })
  quiet.advance_to(3010)
  expect busy.calendars == quiet.calendars
}
