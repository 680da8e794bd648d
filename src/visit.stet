// What's recorded so that a month can be replayed. Visits and regroupings are numbered from one
// counter, which puts them all in order.
import ./catalog { RunningId, StoryId }
import ./meter { Allowance, Outcome, View }
import ./reader { Reader }

pub type Visit = view(RecordedView) | sign_in(RecordedSignIn)

pub data RecordedView {
  reader: Reader,
  facts: View,

  // The reader's gift link, unless it was no good whatever else had happened that month. Under
  // another policy, a link that had been spent may not have been.
  gift_code: Text?,
  outcome: Outcome,

  // What `free_views` was, if the reader's allowance was `account_free_views` in its place.
  visitors_allowance: Allowance? = none,
}

pub data RecordedSignIn { visitor_id: Text, account_id: Text }

pub data Regrouping { story: StoryId, running: RunningId? }
