fn span(start: Int, end: Int) -> Span { Span { start, end } }

test "a backup may lie over another processor's backup, but not over its own processor's" {
  var calendar = Calendar.new(0, 3)
  calendar.reserve_backup(1, span(6, 10))
  expect calendar.latest_for_backup(2, span(0, 10), 4) == span(6, 10)
  expect calendar.latest_for_backup(1, span(0, 10), 4) == span(2, 6)
  expect calendar.earliest_free(span(4, 20), 4) == span(10, 14)
  expect calendar.ticks_held(span(4, 12)) == 4
}

test "nothing may lie over time that's reserved outright" {
  var calendar = Calendar.new(0, 3)
  calendar.reserve_outright(span(2, 10))
  expect calendar.latest_for_backup(each(1, 2), span(0, 10), 2) == span(0, 2)
  expect calendar.earliest_free(span(0, 10), 3) is none
}

test "releasing a backup frees only the time that no other backup holds" {
  var calendar = Calendar.new(0, 4)
  calendar.reserve_backup(1, span(0, 12))
  calendar.reserve_backup(2, span(2, 5))
  calendar.reserve_backup(3, span(4, 7))
  calendar.reserve_backup(2, span(7, 8))
  calendar.release_backup(1, span(0, 12))
  expect calendar.ticks_held(span(0, 12)) == 6 and calendar.ticks_held(span(2, 8)) == 6

  calendar.release_backup(2, span(2, 5))
  calendar.release_backup(3, span(4, 7))
  calendar.release_backup(2, span(7, 8))
  expect calendar == Calendar.new(0, 4)
}
