// Who is reading. The site chooses the ids, and vouches for them.
import ./catalog { Name }
import ./segment { Segment }

// Ids have the same limits as stories' names. Only an account's has to fit in a path.
pub type VisitorId = Name
pub type AccountId = Segment

// A visitor is a browser that isn't signed in. One with the same id as an account is someone else.
pub data Reader { is_account: Bool, id: Text }

pub Reader is Ordered

pub fn visitor(id: Str) -> Reader { Reader { is_account: false, id } }
pub fn account(id: Str) -> Reader { Reader { is_account: true, id } }
