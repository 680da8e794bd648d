// Who a story is for.
import error

pub type Audience = everyone | accounts | subscribers

// Who a story is kept for, when that leaves the reader out.
pub type Restriction = accounts_only | subscribers_only

pub table restriction_of(
  audience: Audience,
  is_account: Bool,
  is_subscriber: Bool,
) -> Restriction? {
  :accounts    | false | _     => :accounts_only
  :subscribers | _     | false => :subscribers_only
  _            | _     | _     => none
}

// A request may leave out an audience, but can't make it null.
pub fn given_audience(sent: Audience??) -> Audience? {
  sent.map(it => error.check_field("audience", it, "can't be null"))
}
