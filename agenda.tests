import random
import ./buckets { chunk_count }
import ./stacks { ending_at }

test "jobs come out as they would from a sorted list" (seed: u32) {
  var rng = random.new(seed), agenda = Agenda.new(), plain = List<Booking>(), now = 0
  bits = 1 + rng.below(55)
  for id in 0..300 {
    distance = rng.below(1 << rng.below(bits))
    match rng.below(50) {
      0 => {
        dead = rng.below(2)
        _ = agenda.apply(Failure { processor: dead, backups: :shared, displaced: Set() })
        plain = plain.filter_map(it => it.after_failure(dead, false))
      }
      1..=4 => {
        now += distance
        due = plain.filter(it => it.running_slot().end <= now)
        expect agenda.finish_until(now) == due.sorted_by(it => it.running_slot().end)
        plain.retain(it => it.running_slot().end > now)
      }
      5 => {
        expect agenda.remove_where(it => it.status != :protected)
          == plain.filter(it => it.status != :protected)
        plain.retain(it => it.status == :protected)
      }
      6 => {
        expect agenda.remove_where(it => it.id % 3 == id % 3)
          == plain.filter(it => it.id % 3 == id % 3)
        plain.retain(it => it.id % 3 != id % 3)
      }
      else => {
        booking = ending_at(id, now + 1 + distance, 1 + rng.below(1 << rng.below(bits)))
        agenda.add(booking)
        plain.push(booking)
      }
    }
  }

  expect agenda.bookings() == plain
}

test "a long run reuses its chunks" {
  var agenda = Agenda.new()
  for now in 0..5000 {
    agenda.add(ending_at(now, now + 10, 1))
    expect agenda.finish_until(now).size == Int(now >= 10)
  }

  expect chunk_count(agenda.buckets) <= 12
}
