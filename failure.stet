// A processor's death, and the report of what it did to the jobs.

import ./booking { Booking, Processor, is_in_admission_order }
import ./packed { Batch }
import ./page { Held }
import ./placement { Backups }

// A backup that's going to run now has its time outright, so those that shared it are `displaced`.
pub data Failure { processor: Processor, backups: Backups, displaced: Set<Held> }

pub inline fn Failure.displaces(self, booked: Booking) -> Bool {
  booked.status == :protected and @displaced.has(@backups.spare(booked))
}

// Returns what's left of a job, if there is one.
pub inline fn Failure.leaves(self, job: Booking?) -> Booking? {
  booked = try job
  booked.after_failure(@processor, @displaces(booked))
}

// What a failure did to the jobs that were waiting or running. Each list is in order of admission.
pub data Impact {
  activated: List<Booking> = [],    // These lost their primaries, and will run their backups.
  unprotected: List<Booking> = [],  // These lost their backups, and will run their primaries.
  lost: List<Booking> = [],         // These had lost their other slot to an earlier failure.
}

// Where a job is reported, and as what.
pub type Entry = activated(Booking) | unprotected(Booking) | lost(Booking)

pub spec fn entry_for(before: Booking?, after: Booking?) -> Entry? {
  if after == before { return none }
  kept = after else return :lost(try before)
  if kept.status == :backup_only { :activated(kept) } else { :unprotected(kept) }
}

// The job with this id is in the right list if it has changed, and in no other.
pub spec fn Impact.describes(self, id: Int, before: Booking?, after: Booking?) -> Bool {
  entry = entry_for(before, after)
  every booked: Booking {
    if booked.id == id {
      @activated.has(booked) == (entry == :activated(booked))
        and @unprotected.has(booked) == (entry == :unprotected(booked))
        and @lost.has(booked) == (entry == :lost(booked))
    }
  }
}

pub spec fn Impact.is_in_order(self) -> Bool {
  is_in_admission_order(@activated)
    and is_in_admission_order(@unprotected)
    and is_in_admission_order(@lost)
}

// An impact that's still being collected, and so is kept packed.
pub type Report {
  activated: Batch = Batch.new(),
  unprotected: Batch = Batch.new(),
  lost: Batch = Batch.new(),
}
  claim every id: Int {
    Int(@activated.get(id) is not none)
        + Int(@unprotected.get(id) is not none)
        + Int(@lost.get(id) is not none)
      <= 1
  }

pub spec fn Report.get(self, id: Int) -> Entry? {
  opaque
  if @activated.get(id) is some(booked) { return :activated(booked) }
  if @unprotected.get(id) is some(booked) { return :unprotected(booked) }
  :lost(try @lost.get(id))
}

pub spec fn Report.describes(self, id: Int, before: Booking?, after: Booking?) -> Bool {
  @get(id) == entry_for(before, after)
}

pub fn Report.new() -> Report {
  claim every id: Int { result.get(id) is none }

  Report {}
}

// Notes a job that has changed.
pub fn Report.note(edit self, before: Booking, after: Booking?) {
  proved require @get(before.id) is none and after != before and (after else before).id == before.id
  claim every id: Int {
    @get(id) == if id == before.id { entry_for(before, after) } else { (old self).get(id) }
  }

  kept = after else return @lost.push(before)
  if kept.status == :backup_only { @activated.push(kept) } else { @unprotected.push(kept) }
}

pub fn Report.into_impact(take self) -> Impact {
  claim result.is_in_order()
  claim every booked: Booking {
    result.activated.has(booked) == (@get(booked.id) == :activated(booked))
      and result.unprotected.has(booked) == (@get(booked.id) == :unprotected(booked))
      and result.lost.has(booked) == (@get(booked.id) == :lost(booked))
  }

  Report { activated, unprotected, lost } = take self
  Impact {
    activated: activated.into_list(),
    unprotected: unprotected.into_list(),
    lost: lost.into_list(),
  }
}
