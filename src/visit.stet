// What's recorded so that a month can be replayed. Visits and regroupings are numbered from one
// counter, which puts them all in order.
import ./catalog { RunningId, StoryId }
import ./meter { Allowance, Outcome, View }
import ./reader { Reader }

pub type Visit = view(RecordedView) | sign_in(RecordedSignIn)

pub data RecordedView {
  reader: Reader,
  facts: View,

  // The reader's gift link, unless it was no good whatever else had happened that month. Under
  // another policy, a link that had been spent may not have been.
  gift_code: Text?,
  outcome: Outcome,

  // What `free_views` was, if `facts.allowance` was `account_free_views` in its place. It's none if
  // `facts.allowance` was `free_views` itself, as in every view from before accounts had their own.
  visitors_allowance: Allowance? = none,
}

// The policy's `free_views` at the time.
pub fn RecordedView.free_views(self) -> Allowance { @visitors_allowance else @facts.allowance }

// The policy's `account_free_views` at the time, if this reader got it.
pub fn RecordedView.account_free_views(self) -> Allowance? {
  if @visitors_allowance is none { none } else { @facts.allowance }
}

pub data RecordedSignIn { visitor_id: Text, account_id: Text }

pub data Regrouping { story: StoryId, running: RunningId? }
