import random
import ./far_search { plain_find, plain_ticks_held }
import ./offsets { Long, Short }
import ./timeline { fill, random_span }

fn check_searches<T: Offset>(edit timeline: Timeline<T, 4>, seed: u32) {
  var rng = random.new(seed)
  span = random_span(edit rng)
  size = span.end - span.start
  all = fill(edit timeline, edit rng, span, 800)
  for _ in 0..100 {
    lanes = Lanes<T, 8>.first(rng.below(5)).without(rng.below(6) - 1)
    open = [0, 1, 2, 3].filter(lane => lanes.is_open(lane))
    length = 1 + rng.below(min(size / 50, T.longest))
    start = span.start + rng.below(size)
    window = Span { start, end: start + min(rng.below(12 * length), span.end - start) }

    primaries = open.filter_map(lane => {
      Offer { lane, start: (try plain_find(all, lane, :primary, window, length)).start }
    })

    expect earliest(timeline, lanes, window, length) == answer(primaries.min_by(it => it.start))

    holder = rng.below(4)
    backups = open.filter_map(lane => {
      slot = try plain_find(all, lane, :backup(holder), window, length)
      Offer { lane, start: slot.start, shared: plain_ticks_held(all, lane, slot) }
    })

    found = best_backup(timeline, lanes, holder, window, length, page_limit(window, length))
    is_in_reach = window.end - window.start <= T.longest
    if is_in_reach or found != :too_far {
      expect found == answer(backups.min_by(it => (-it.shared, -it.start)))
    }
  }
}

fn answer(offer: Offer?) -> Answer { :found(offer else return :nothing) }

test "searching all lanes at once finds what trying every place does" (seed: u32, is_short: Bool) {
  set_time_limit(120s)
  var short = Timeline<Short, 4>.new(), long = Timeline<Long, 4>.new()
  if is_short { check_searches(edit short, seed) } else { check_searches(edit long, seed) }
}
