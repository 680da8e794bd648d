// The service's time, which both looking and acting go by. It stands still while the machine's
// clock is a little behind it, so that a month or a subscription that has ended stays ended. The
// store's `tx.now` does that too, but a read can't see it.

// A larger step back may be a fast clock being put right, so it's followed.
const longest_pause = 1m

// `latest` is the time of the last change that went by it.
pub data SteadyClock { latest: Moment = Moment.epoch() }

pub fn SteadyClock.at(self, machine_time: Moment) -> Moment {
  now = machine_time.round_down(1ms)
  if now < @latest <= now + longest_pause { @latest } else { now }
}
