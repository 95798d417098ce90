// Every processor's reservations, in the most compact banks that can hold them.

part proofs/timetable

import ./bank { Bank, new_banks }
import ./booking { Booking, Job, Processor, Slot, is_safe_pair }
import ./choice { Placement, is_choice }
import ./far_search { Shortcuts }
import ./free_time { Ticks, all_ticks, count_held, has_all }
import ./offsets { Long, Offset, Short }
import ./page { Held, Holder, Purpose, backups_of, outright }
import ./placement { Backups, Round, running }
import ./ticks { Length, Span, Tick }

pub type Timetable =
  | few(List<Bank<Short, 4, 8>>)
  | many(List<Bank<Short, 16, 16>>)
  | long(List<Bank<Long, 4, 4>>)

// The reservation has this time. What it says of the past isn't kept up to date.
pub spec fn Timetable.holds(self, time: Tick, held: Held) -> Bool {
  opaque

  claim if result { held.span.has(time) }

  match self {
    :few(banks) => bank.holds(banks, time, held)
    :many(banks) => bank.holds(banks, time, held)
    :long(banks) => bank.holds(banks, time, held)
  }
}

// Searches may use this processor.
pub spec fn Timetable.is_open(self, processor: Processor) -> Bool {
  opaque
  match self {
    :few(banks) => bank.is_open(banks, processor)
    :many(banks) => bank.is_open(banks, processor)
    :long(banks) => bank.is_open(banks, processor)
  }
}

// Each processor's shortcuts agree with the timetable from now on.
pub spec fn Timetable.is_followed_by(self, shortcuts: [Shortcuts], now: Tick) -> Bool {
  opaque
  match self {
    :few(banks) => bank.are_followed_by(banks, shortcuts, now)
    :many(banks) => bank.are_followed_by(banks, shortcuts, now)
    :long(banks) => bank.are_followed_by(banks, shortcuts, now)
  }
}

// What the searches rely on. A reservation that isn't over has all of its time from now on, and
// has never shared any with one that excludes it.
pub spec fn Timetable.is_tidy(self, now: Tick) -> Bool {
  opaque
  every time: Tick {
    every it: Held {
      if time >= now and @holds(time, it) {
        @has_no_rival(it)
          and every other: Tick { other < now or @holds(other, it) == it.span.has(other) }
      }
    }
  }
}

pub spec fn Timetable.has_no_rival(self, held: Held) -> Bool {
  every time: Tick {
    every it: Held {
      it == held or not (held.span.has(time) and @holds(time, it) and it.excludes(held))
    }
  }
}

// The timetable holds nothing that the other doesn't, even in the past.
pub spec fn Timetable.is_within(self, other: Timetable) -> Bool {
  every time: Tick {
    every it: Held { other.holds(time, it) or not @holds(time, it) }
  }
}

// The two differ only in their reservations.
pub spec fn Timetable.is_like(self, other: Timetable) -> Bool {
  (self is :long(_)) == (other is :long(_))
    and every processor: Processor { @is_open(processor) == other.is_open(processor) }
}

pub spec fn Timetable.is_empty(self) -> Bool {
  every time: Tick {
    every it: Held { not @holds(time, it) }
  }
}

pub spec fn Timetable.can_hold(self, length: Int) -> Bool {
  length <= Short.longest or self is :long(_)
}

pub fn Timetable.new(processors: Size) -> Timetable {
  claim result.is_empty() and every it: Processor { result.is_open(it) == (it < processors) }

  // A holder is stored like an offset, and there's one for each processor.
  if processors > Short.last().int() { return Timetable.new_long(processors) }
  if processors <= 4 { :few(new_banks(processors)) } else { :many(new_banks(processors)) }
}

// Returns an empty timetable that suits any jobs.
pub fn Timetable.new_long(processors: Size) -> Timetable {
  claim result.is_empty() and every it: Processor { result.is_open(it) == (it < processors) }
  claim result is :long(_)

  :long(new_banks(processors))
}

// Returns whether a job of this length should be added to this timetable, and not to a long one.
pub inline fn Timetable.suits(self, length: Length) -> Bool {
  match self {
    :few(banks) => length <= Short.longest and not banks.any(it => it.timeline.is_sparse())
    :many(banks) => length <= Short.longest and not banks.any(it => it.timeline.is_sparse())
    :long(_) => true
  }
}

// Returns the bytes that it has for pages, whether or not they're in use.
pub fn Timetable.allocated_bytes(self) -> Int {
  match self {
    :few(banks) => banks.sum(it => it.timeline.allocated_bytes())
    :many(banks) => banks.sum(it => it.timeline.allocated_bytes())
    :long(banks) => banks.sum(it => it.timeline.allocated_bytes())
  }
}

// Returns about the fewest bytes that its reservations could take. This looks at every page.
pub fn Timetable.least_bytes(self) -> Int {
  match self {
    :few(banks) => banks.sum(it => it.timeline.least_bytes())
    :many(banks) => banks.sum(it => it.timeline.least_bytes())
    :long(banks) => banks.sum(it => it.timeline.least_bytes())
  }
}

// The ticks of a processor that a search for this purpose may use.
pub spec fn Timetable.usable(self, processor: Processor, purpose: Purpose) -> Ticks {
  opaque

  claim every time: Int {
    result.has(time) == (0 <= time < Int.max_value() and not @blocks(processor, purpose, time))
  }

  all_ticks().filter(time => time >= 0 and not @blocks(processor, purpose, time))
}

pub spec fn Timetable.blocks(self, processor: Processor, purpose: Purpose, time: Tick) -> Bool {
  any it: Held {
    @holds(time, it) and it.lane == processor and purpose.is_blocked_by(it.holder)
  }
}

pub spec fn Timetable.can_use(self, purpose: Purpose, slot: Slot) -> Bool {
  opaque
  @is_open(slot.processor) and has_all(@usable(slot.processor, purpose), slot.start, slot.end)
}

// The slots suit the job, and nothing is in their way.
pub spec fn Timetable.can_book(
  self,
  backups: Backups,
  job: Job,
  now: Tick,
  primary: Slot,
  backup: Slot,
) -> Bool {
  is_safe_pair(job, primary, backup)
    and primary.start >= now
    and @can_use(:primary, primary)
    and @can_use(:backup(backups.holder(primary.processor)), backup)
}

// Counts the ticks of a slot that are already held.
pub spec fn Timetable.shared_in(self, slot: Slot) -> Int {
  opaque
  count_held(@usable(slot.processor, :primary), slot.start, slot.end)
}

pub simd fn Timetable.place(
  self,
  edit shortcuts: [Shortcuts],
  backups: Backups,
  job: Job,
  now: Tick,
) -> Placement? {
  proved require @is_tidy(now) and @is_followed_by(shortcuts, now)
  proved require max(job.ready, now) + job.length < job.deadline
  claim @is_followed_by(shortcuts, now)
  claim is_choice(
    result,
    (primary, backup) => @can_book(backups, job, now, primary, backup),
    slot => @shared_in(slot),
  )

  proof {
    if self is :few(banks) {
      banks_are_tidy(self, banks, now)
      banks_have_same_room(self, banks)
    }

    if self is :many(banks) {
      banks_are_tidy(self, banks, now)
      banks_have_same_room(self, banks)
    }

    if self is :long(banks) {
      banks_are_tidy(self, banks, now)
      banks_have_same_room(self, banks)
    }
  }

  match self {
    :few(banks) => placement.place(banks, edit shortcuts, backups, job, now)
    :many(banks) => placement.place(banks, edit shortcuts, backups, job, now)
    :long(banks) => placement.place(banks, edit shortcuts, backups, job, now)
  }
}

// The slots suit the job. One is the kept slot, and nothing is in the other's way.
pub spec fn Timetable.can_add(
  self,
  backups: Backups,
  job: Job,
  now: Tick,
  kept: Slot,
  round: Round,
  primary: Slot,
  backup: Slot,
) -> Bool {
  is_safe_pair(job, primary, backup) and match round {
    :primary_before => backup == kept and primary.start >= now and @can_use(:primary, primary)
    :backup_after => primary == kept and @can_use(:backup(backups.holder(kept.processor)), backup)
  }
}

// Finds a second slot for a job that has only the one that's `kept`.
pub simd fn Timetable.place_beside(
  self,
  edit shortcuts: [Shortcuts],
  backups: Backups,
  job: Job,
  now: Tick,
  kept: Slot,
  round: Round,
) -> Placement? {
  proved require @is_tidy(now) and @is_followed_by(shortcuts, now)
  proved require job.can_run_in(kept) and now < kept.end and @is_open(kept.processor)
  claim @is_followed_by(shortcuts, now)
  claim is_choice(
    result,
    (primary, backup) => @can_add(backups, job, now, kept, round, primary, backup),
    slot => if round == :backup_after { @shared_in(slot) } else { 0 },
  )

  proof {
    if self is :few(banks) {
      banks_are_tidy(self, banks, now)
      banks_have_same_room(self, banks)
    }

    if self is :many(banks) {
      banks_are_tidy(self, banks, now)
      banks_have_same_room(self, banks)
    }

    if self is :long(banks) {
      banks_are_tidy(self, banks, now)
      banks_have_same_room(self, banks)
    }
  }

  match self {
    :few(banks) => placement.place_beside(banks, edit shortcuts, backups, job, now, kept, round)
    :many(banks) => placement.place_beside(banks, edit shortcuts, backups, job, now, kept, round)
    :long(banks) => placement.place_beside(banks, edit shortcuts, backups, job, now, kept, round)
  }
}

// Reserves the slots that a job holds. The caller has to prove that their time is free.
pub simd fn Timetable.book(
  edit self,
  edit shortcuts: [Shortcuts],
  backups: Backups,
  booked: Booking,
) {
  proved require @is_free_for(running(booked))
  proved require booked.status != :protected or @is_free_for(backups.spare(booked))
  proved require @can_hold(booked.job.length)
  claim @is_like(old self)
  claim every now: Tick {
    if (old self).is_followed_by(old shortcuts, now) { @is_followed_by(shortcuts, now) }
  }

  claim every time: Tick {
    every it: Held {
      @holds(time, it)
        == ((old self).holds(time, it) or (backups.reserves(booked, it) and it.span.has(time)))
    }
  }

  @reserve(edit shortcuts, running(booked))
  if booked.status == :protected { @reserve(edit shortcuts, backups.spare(booked)) }
}

pub inline fn Timetable.reserve(edit self, edit shortcuts: [Shortcuts], held: Held) {
  proved require @is_free_for(held)
  proved require held.span.start < held.span.end and @can_hold(held.span.end - held.span.start)
  claim @is_like(old self)
  claim every now: Tick {
    if (old self).is_followed_by(old shortcuts, now) { @is_followed_by(shortcuts, now) }
  }

  claim every time: Tick {
    every it: Held {
      @holds(time, it) == ((old self).holds(time, it) or (it == held and held.span.has(time)))
    }
  }

  match edit self {
    :few(banks) => bank.reserve(edit banks, edit shortcuts, held)
    :many(banks) => bank.reserve(edit banks, edit shortcuts, held)
    :long(banks) => bank.reserve(edit banks, edit shortcuts, held)
  }
}

// None of the reservation's time is held for anything that excludes it.
pub spec fn Timetable.is_free_for(self, held: Held) -> Bool {
  every time: Tick {
    every it: Held {
      not (held.span.has(time) and @holds(time, it) and it.excludes(held))
    }
  }
}

// Gives back a reservation. What's before `now` no longer matters, and may stay.
pub inline fn Timetable.release(edit self, edit shortcuts: [Shortcuts], held: Held, now: Tick) {
  proved require @is_followed_by(shortcuts, now)
  claim @is_like(old self) and @is_within(old self) and @is_followed_by(shortcuts, now)
  claim every time: Tick {
    every it: Held {
      time < now or @holds(time, it) == ((old self).holds(time, it) and it != held)
    }
  }

  match edit self {
    :few(banks) => bank.release(edit banks, edit shortcuts, held, now)
    :many(banks) => bank.release(edit banks, edit shortcuts, held, now)
    :long(banks) => bank.release(edit banks, edit shortcuts, held, now)
  }
}

// Empties and closes a processor, and gives the backups of its jobs their time outright. Returns
// the other backups that those overlap, which the caller has to release.
pub fn Timetable.kill(edit self, processor: Processor) -> Set<Held> {
  spec holder = backups_of(processor)
  claim every it: Processor { @is_open(it) == (it != processor and (old self).is_open(it)) }
  claim every time: Tick {
    every it: Held {
      is_called = it.holder == outright and (old self).holds(time, Held { ..it, holder })
      is_kept = it.holder != holder and (old self).holds(time, it)
      @holds(time, it) == (it.lane != processor and (is_called or is_kept))
    }
  }

  claim every it: Held {
    it.holder == holder
      or result.has(it) == (it.lane != processor and (old self).is_in_the_way(it, holder))
  }

  @set_open(processor, false)
  @clear(processor)
  @call_on(backups_of(processor))
}

fn Timetable.clear(edit self, processor: Processor) {
  claim @is_like(old self)
  claim every time: Tick {
    every it: Held {
      @holds(time, it) == ((old self).holds(time, it) and it.lane != processor)
    }
  }

  match edit self {
    :few(banks) => bank.clear(edit banks, processor)
    :many(banks) => bank.clear(edit banks, processor)
    :long(banks) => bank.clear(edit banks, processor)
  }
}

fn Timetable.call_on(edit self, holder: Holder) -> Set<Held> {
  proved require holder != outright
  claim @is_like(old self)
  claim every time: Tick {
    every it: Held {
      is_called = it.holder == outright and (old self).holds(time, Held { ..it, holder })
      @holds(time, it) == (is_called or (it.holder != holder and (old self).holds(time, it)))
    }
  }

  claim every it: Held {
    it.holder == holder or result.has(it) == (old self).is_in_the_way(it, holder)
  }

  match edit self {
    :few(banks) => bank.call_on(edit banks, holder)
    :many(banks) => bank.call_on(edit banks, holder)
    :long(banks) => bank.call_on(edit banks, holder)
  }
}

// The reservation shares some time with one of this holder's.
pub spec fn Timetable.is_in_the_way(self, held: Held, holder: Holder) -> Bool {
  any time: Tick {
    @holds(time, held) and any span: Span { @holds(time, Held { lane: held.lane, span, holder }) }
  }
}

pub fn Timetable.set_open(edit self, processor: Processor, is_working: Bool) {
  claim every shortcuts: List<Shortcuts> {
    every now: Tick {
      if (old self).is_followed_by(shortcuts, now) { @is_followed_by(shortcuts, now) }
    }
  }

  claim (self is :long(_)) == ((old self) is :long(_))
  claim every it: Processor {
    @is_open(it) == if it == processor { is_working } else { (old self).is_open(it) }
  }

  claim every time: Tick {
    every it: Held { @holds(time, it) == (old self).holds(time, it) }
  }

  match edit self {
    :few(banks) => bank.set_open(edit banks, processor, is_working)
    :many(banks) => bank.set_open(edit banks, processor, is_working)
    :long(banks) => bank.set_open(edit banks, processor, is_working)
  }
}

pub fn Timetable.forget_until(edit self, edit shortcuts: [Shortcuts], now: Tick) {
  proved require @is_followed_by(shortcuts, now)
  claim @is_like(old self) and @is_within(old self) and @is_followed_by(shortcuts, now)
  claim every time: Tick {
    every it: Held { time < now or @holds(time, it) == (old self).holds(time, it) }
  }

  for edit known in shortcuts {
    invariant @is_followed_by(shortcuts, now)

    known.forget_until(now)
  }

  match edit self {
    :few(banks) => bank.forget_until(edit banks, now)
    :many(banks) => bank.forget_until(edit banks, now)
    :long(banks) => bank.forget_until(edit banks, now)
  }
}
