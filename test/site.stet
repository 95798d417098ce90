// Runs the busy site of bench/site.stet. The expected summaries come from the first version of the
// scheduler, which kept a plain B-tree of gaps for each pair of processors. That version couldn't
// restore, so the last summary comes from the first version that could.

import ../bench/site

fn check_summary(
  processors: Size,
  arrivals: Int,
  scale: Int,
  expected: Str,
  restores: Bool = false,
) {
  summary = site.run(processors, arrivals, scale, restores)
  if summary != expected {
    panic("{processors} processors: {summary}, and not {expected}")
  }
}

fn main() {
  check_summary(
    4,
    300_000,
    1,
    "356502 accepted, 96185 waiting, 20733 lost, 4627234 ticks saved, checksum 8365747883907267345",
  )
  check_summary(
    16,
    300_000,
    1,
    "394819 accepted, 112549 waiting, 10301 lost, 15075967 ticks saved, checksum 1702653113425336613",
  )
  check_summary(
    40,
    100_000,
    1,
    "199994 accepted, 119013 waiting, 0 lost, 9342187 ticks saved, checksum -3504484380848843573",
  )
  check_summary(
    4,
    200_000,
    1000,
    "275063 accepted, 123300 waiting, 0 lost, 3866033753 ticks saved, checksum 4807302795513678571",
  )
  check_summary(
    4,
    300_000,
    1,
    "343020 accepted, 114622 waiting, 130 lost, 9649613 ticks saved, checksum -3133315305362583261",
    restores: true,
  )
}
