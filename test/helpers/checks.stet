// What the scripts share. A script fails by panicking.

import tasks

pub const kb = 1 << 10

pub fn check(holds: Bool, what: Str) {
  if not holds { panic("wrong: {what}") }
}

// Panics if `work` passes a limit. Work that's under a limit runs on one core.
pub fn under_limits<R: Owned + Copy, E: Copy>(
  what: Str,
  limits: tasks.Limits,
  work: fn() -> R fails E,
) -> R fails E {
  tasks.isolated(limits, f: work) catch tasks.StopReport(report) { panic("{what}: {report}") }
}

pub fn under_heap_limit<R: Owned + Copy, E: Copy>(
  what: Str,
  bytes: Int,
  work: fn() -> R fails E,
) -> R fails E {
  under_limits(what, tasks.Limits { memory: bytes }, work)
}
