# Notes

## Open questions
None.

## Rules that must always hold
1. Going back to a story that I've read and had unlocked costs me nothing that month, however it's
   renamed or regrouped, and however its audience changes. README.md gives the limit, for a story
   that only passes through.
2. When I sign in, I lose nothing that I had unlocked, and no story is counted twice.
3. Neither a gift nor a free view is spent on something that I could already open.
4. I only hit the wall when I have no way in, and I never get more free views than my allowance.
5. A gift link is only spent once.
6. A replay changes nothing, and under an unchanged policy it tells me what really happened, however
   audiences and allowances have changed since, and whichever stories I ask about. Replays use
   today's meter, so an unchanged replay of visits from before a fix may differ from `recorded`,
   which stays true.
7. Only editors can change stories or the policy, and only the site can act for readers.
8. Reading for free never unlocks anything by itself.
9. The health check doesn't say "ok" while readers are being refused because nothing can be saved.
10. If I'm outside a story's audience and haven't read it this month, only an emergency or a gift
    link lets me in. No free view of mine is spent on a story while I'm outside its audience.
11. A replay's recorded `views` add up to the number of views that the stories in `only` had that
    month, refusals included. So do the replayed ones.
12. If I put every story in `only`, I get the same report as I do without it.
13. A replay's `only` leaves other stories' views out of the report, under any policy. They still go
    through the meter.
14. What I'm shown of my free views, gifts and subscription is what I get if I act at once, even
    after the clock is set back.
15. However I came by a large history, my ordinary views stay about as quick as a new reader's, and
    sign-ins and replays take time in step with its size.

## Other rules
Stories
- A story that editors haven't added gets 404, and costs nothing. The site decides what to show.
- A story or a running story answers to every name that it has had, and no other can take one.
  Neither can be deleted.
- A name or a reader's id has 1 to 500 bytes, is compared exactly, and isn't `.` or `..`.
- A new name or an account's id has to fit in a path. So it has no ASCII control character, and no
  part that's just `.` or `..`, where `/`, `\` and `;` divide the parts.
- A story whose only name, from an early version, doesn't fit in a path can't be edited.
- Unlocking a story, by a free view or a gift, unlocks the running story that it's in for the month,
  including later additions. It also unlocks one that it's moved to, for as long as it's there, or
  for the month once the reader opens a story in that one, or a sign-in keeps a free read there.
- A story that leaves a running story stays unlocked for those who opened it while they had it
  unlocked, and for those who read it for free and had it kept, as README.md says. It doesn't for
  the rest. A free read from before the service remembered them isn't kept.
- Regrouping never changes how many views a reader has used. But a visitor's stories that have since
  been grouped cost the account one view at sign-in.

Audiences
- A story is for `everyone`, `accounts` or `subscribers`, and a change applies from the next view.
  Every account is in `accounts`, and one whose subscription is active is in both.
- An unlock only lets in a reader who's outside the audience if they've been let in to that very
  story this month, which includes what an account took on at a sign-in. If not, their gift link is
  spent, even though they have the running story unlocked.
- A refusal for the audience is recorded, but costs nothing, unlocks and keeps nothing, and isn't a
  read. Audiences make no difference to what any other view, or a sign-in, unlocks and keeps.

The allowance
- Visitors get `free_views`. Accounts get `account_free_views`, or `free_views` while that's null.
- A month is a calendar month in UTC, for every reader.
- A new allowance applies at once, to the month so far. It's at most 1,000, as is `gifts_per_month`.

Signing in
- A browser never learns an account's history, and each account that signs in on it takes on the
  browser's unlocks, including a gift's, even beyond the allowance. The browser keeps its own.
- A sign-in counts views in the order they were made, by where each story was when it was opened and
  where it is now. So a story that moved between two running stories pays for both only if it was
  read first, and one that only passed through a running story doesn't pay for that.
- The views that are taken on count against the account's allowance, even if a story's audience has
  since left the account out. They can add up to more than it, and all stay unlocked.
- The stories that a sign-in keeps are those read in an emergency or as a subscriber. Each is kept as
  if it were opened again, so its running story stays unlocked for the month. A story that was only
  paid for, and has since been moved, unlocks its new running story just while it's there.
- At sign-in, a visitor's free view isn't counted if the account has unlocked the running story that
  it was read in, or the one that it's in now.
- At sign-in, a visitor's free view isn't counted if the account had the story by a gift. A gift that
  was spent isn't given back.

Gifts
- Only a subscriber can make a gift link, for a story of any audience. Making it uses one of their
  month's gifts, whatever becomes of it. A new `gifts_per_month` applies at once.
- A link is for one story and the first reader who needs it. Its unlock ends with the month, however
  late it was spent, and is merged at sign-in, as any other is.
- A link lasts `gift_days` from when it was made (at most 3,650), even if the subscription ends.
- A reader whose link is no good is treated as if they had none, so they may spend a free view.

Replays
- Visits are kept for ever, and no view is answered without being recorded.
- A story counts as read for free if it's free under the replayed policy, or the reader subscribed.
- Readers are taken to make the same visits, subscriptions and gift links under any policy. A gift
  that was really spent in another month stays spent. Spending it doesn't change the replay of a
  month that was over by then.
- A visitor who signs in that month is counted as one reader with the first account that they use.
  If they only signed in during an earlier month, the two are counted apart.
- A story that a replay lists is changed for the whole month, whatever the replay turns off. Its
  running story needn't exist. Its `access` doesn't change its audience, but `free` lets everyone in.
- A null `audience` on a story that a replay lists gets 400. A null `access` is taken as left out.
- A replay's `free_views` only applies to an account where `account_free_views` is null: in the
  replay if it's given there, and otherwise at that visit.
- A reader who's refused for a story's audience counts as walled, in every number of the report.
- Views of stories outside `only` still spend free views and gifts, and unlock running stories. So
  listing such a story in `stories` can change the report.
- `only` takes any name that a story has had, and a story that's given twice counts once. An empty
  list gets 400, as does a text that can't be a name. A name that's no story's gets 404 with
  `unknown_story`, even if a running story has it.

The clock
- If the clock is set back to within a minute before the last view, sign-in, new gift link or
  renewal, time stands still until it catches up, even across a restart. A larger step is followed.

Health
- `/healthz` reuses its answer for a quarter of a second, and a restart forgets earlier refusals.
- A write that gets 503 for waiting too long in line fails the health check too, since that's how a
  disk that hangs shows itself.
