// A gift link, which a subscriber makes to unlock one story for one reader.
import ./catalog { StoryId }
import ./month { month_of }

pub data Gift {
  giver: Text,
  story: StoryId,
  given_at: Moment,
  expires_at: Moment,
  spent_at: Moment? = none,
}

pub type GiftStatus = valid | unknown | other_story | expired | already_spent

pub fn status_of(found: Gift?, story: StoryId, now: Moment) -> GiftStatus {
  gift = found else return :unknown
  if gift.story != story { return :other_story }
  if gift.spent_at is not none { return :already_spent }
  if now < gift.expires_at { :valid } else { :expired }
}

// Whether the gift would be valid if nobody had spent it this month.
pub fn Gift.is_valid_but_for_this_month(self, story: StoryId, now: Moment) -> Bool {
  claim result
    == (@story == story
      and now < @expires_at
      and if @spent_at is some(spent) { month_of(spent) == month_of(now) })

  if @spent_at is some(spent) and month_of(spent) != month_of(now) { return false }
  status_of(Gift { ..self, spent_at: none }, story, now) is :valid
}
