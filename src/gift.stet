// A gift link, which a subscriber makes to unlock one story for one reader.
import ./catalog { StoryId }

pub data Gift {
  giver: Text,
  story: StoryId,
  given_at: Moment,
  expires_at: Moment,
  spent_at: Moment? = none,
}

pub type GiftStatus = valid | unknown | other_story | expired | already_spent

pub fn status_of(found: Gift?, story: StoryId, now: Moment) -> GiftStatus {
  gift = found else return :unknown
  if gift.story != story { return :other_story }
  if gift.spent_at is not none { return :already_spent }
  if now < gift.expires_at { :valid } else { :expired }
}
