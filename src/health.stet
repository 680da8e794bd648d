// Tells whoever watches the service when it has no room to save.
import error
import server/http { Request, Response }

const unwell_for = 60s

// This is kept in memory, since there's no room to save it. Setting the clock doesn't change it.
pub locked port Health = Refusals { note_refusal, is_well }

pub type Refusals { unwell_until: MonotonicTime = MonotonicTime.distant_past() }

pub fn Refusals.new() -> Refusals { Refusals {} }

pub fn Refusals.note_refusal(edit self, now: MonotonicTime) {
  @unwell_until = max(@unwell_until, now + unwell_for)
}

pub fn Refusals.is_well(self, now: MonotonicTime) -> Bool { now >= @unwell_until }

pub fn is_well() -> Bool { Health.is_well(Clock.monotonic()) }

// Makes the response for any route's failure. A write gets 507 if the disk or the store's memory is
// full. A read that gets 507, such as a replay, has only run out of its own memory.
pub fn respond_to_failure(request: Request, failure: error.Error) -> Response {
  if failure.status == 507 and request.may_write() { Health.note_refusal(Clock.monotonic()) }
  http.coded_errors(request, failure)
}
