# Notes

## Open questions
None.

## Rules that must always hold
1. Going back to a story that I've read and had unlocked costs me nothing that month, however it's
   renamed or regrouped, and however its audience changes. README.md gives the limit, for a story
   that only passes through a running story.
2. When I sign in, I lose nothing that I had unlocked, and no story is counted twice.
3. Neither a gift nor a free view is spent on something that I could already open.
4. I'm only refused when I have no way in, and I never get more free views than my allowance.
5. A gift link is only spent once.
6. Reading for free never unlocks anything by itself.
7. While I'm outside a story's audience, no free view of mine is spent on it. Unless I've been let in
   to that very story this month, or took it on at a sign-in, only an emergency or a gift link lets
   me in, so my link is spent even if I have the running story unlocked. Being refused is recorded,
   but costs nothing, unlocks and keeps nothing, and isn't a read.
8. A replay changes nothing, and counts each view of the stories that I ask about once on each side,
   refusals included. Other stories' views are left out of the report, but still spend free views and
   gifts and unlock running stories, so listing one in `stories` can change it. Asking about every
   story is the same as leaving `only` out. Under an unchanged policy, a replay tells me what really
   happened, whatever editors have changed since. But it uses today's meter, so for visits from
   before a fix it may differ from `recorded`, which stays true.
9. Only editors can change stories or the policy, and only the site can act for readers.
10. The health check doesn't say "ok" while readers are being refused because nothing can be saved.
11. What I'm shown of my free views, gifts and subscription is what I get if I act at once, even
    after the clock is set back.
12. However I came by a large history, my ordinary views stay about as quick as a new reader's, and
    sign-ins and replays take time in step with its size.

## Other rules
Stories and names
- A story that editors haven't added gets 404, and costs nothing. The site decides what to show.
- A story or a running story answers to every name that it has had, and no other can take one.
  Neither can be deleted.
- A name or a reader's id has 1 to 500 bytes, is compared exactly, and isn't `.` or `..`.
- A new name or an account's id also has to fit in a path. So it has no ASCII control character, and
  no part that's just `.` or `..`, where `/`, `\` and `;` divide the parts. A story whose only name,
  from an early version, doesn't fit can't be edited.
- Every account is in the audience `accounts`, and one whose subscription is active is in
  `subscribers` too. A change of audience applies from the next view.

Running stories
- Unlocking a story, by a free view or a gift, unlocks the running story that it's in for the month,
  including later additions. It also unlocks one that it's moved to, for as long as it's there, or
  for the month once the reader opens a story in that one, or a sign-in keeps a free read there.
- A story that leaves a running story stays unlocked for those who opened it while they had it
  unlocked, and for those whose free read of it was kept. It doesn't for the rest. A free read from
  before the service remembered them isn't kept.
- Regrouping never changes how many views a reader has used.

The policy
- A month is a calendar month in UTC, for every reader.
- A new allowance or `gifts_per_month` applies at once, to the month so far. Each is at most 1,000.

Signing in
- The account takes on all of the browser's unlocks, including a gift's, and the browser keeps its
  own. A gift that was spent isn't given back.
- The views that are taken on count against the account's allowance, even if a story's audience has
  since left the account out. They can add up to more than it, and all stay unlocked.
- A visitor's free view isn't counted if the account has unlocked its story, even by a gift, or the
  running story that it was read in, or the one that it's in now.
- Views are counted in the order they were made, by where each story was when it was opened and where
  it is now. So stories that have since been grouped cost one view. A story that moved between two
  running stories covers both only if it was read first, and it doesn't cover one that it only
  passed through.
- A free read that a sign-in keeps is as if it were opened again, so its running story stays unlocked
  for the month. A story that only cost a free view, and has since been moved, unlocks its new running
  story just while it's there.

Gifts
- Only a subscriber can make a gift link, for a story of any audience. Making it uses one of their
  month's gifts, whatever becomes of it.
- A link is for one story and the first reader who needs it. Its unlock ends with the month, however
  late it was spent.
- A link lasts `gift_days` from when it was made (at most 3,650), even if the subscription ends.
- A reader whose link is no good is treated as if they had none, so they may spend a free view.

Replays
- Visits are kept for ever.
- A story counts as read for free if it's free under the replayed policy, or the reader subscribed.
- Readers are taken to make the same visits, subscriptions and gift links under any policy. A gift
  that was really spent in another month stays spent. Spending it doesn't change the replay of a
  month that was over by then.
- A visitor who signs in that month is counted as one reader with the first account that they use.
  If they only signed in during an earlier month, the two are counted apart.
- A story that a replay lists is changed for the whole month, whatever the replay turns off. Its
  running story needn't exist. Its `access` doesn't change its audience, but `free` lets everyone in.
  A null `access` is taken as left out, and a null `audience` gets 400.
- A replay's `free_views` only applies to an account where `account_free_views` is null: in the
  replay if it's given there, and otherwise at that visit.
- `only` takes any name that a story has had, and a story that's given twice counts once. An empty
  list gets 400, as does a text that can't be a name. A name that's no story's gets 404 with
  `unknown_story`, even if a running story has it.

The clock
- If the clock is set back to within a minute before the last view, sign-in, new gift link or
  renewal, time stands still until it catches up, even across a restart. A larger step is followed.

Health
- `/healthz` reuses its answer for a quarter of a second, and a restart forgets earlier refusals.
- A write that gets 503 for waiting too long in line fails the health check too.
