// Tells whoever watches the service when it can't save.
import error
import server/http { Request, Response }

const unwell_for = 60s

// This is kept in memory, since it couldn't be saved. Setting the clock doesn't change it.
pub locked port Health = Refusals { note_refusal, is_well }

pub type Refusals { unwell_until: MonotonicTime = MonotonicTime.distant_past() }

pub fn Refusals.new() -> Refusals { Refusals {} }

pub fn Refusals.note_refusal(edit self, now: MonotonicTime) {
  @unwell_until = max(@unwell_until, now + unwell_for)
}

pub fn Refusals.is_well(self, now: MonotonicTime) -> Bool { now >= @unwell_until }

pub fn is_well() -> Bool { Health.is_well(Clock.monotonic()) }

// A write gets 507 if the disk or the store's memory is full, and 503 if the disk fails, is
// read-only or has lost the data folder. One that hangs shows up as 503 for the writes that queue.
fn is_failure_to_save(failure: error.Error) -> Bool {
  failure.status is (503 | 507) or failure.cause is :damaged
}

// Makes the response for any route's failure. A read, such as a replay, may get the same statuses
// just for running out of its own time or memory.
pub fn respond_to_failure(request: Request, failure: error.Error) -> Response {
  if request.may_write() and is_failure_to_save(failure) { Health.note_refusal(Clock.monotonic()) }
  http.coded_errors(request, failure)
}
