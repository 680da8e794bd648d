# Notes

## Open questions
SPEC.md leaves these open. Each says what the service does until the owner decides.

- **Whose month is it?** A month is a calendar month in UTC, for every reader.
- **What does a browser know after signing out?** Signing in copies the browser's history into the
  account, and the browser keeps its own. It doesn't learn the account's, since the next person at
  a shared computer would inherit that. So a story that was only read signed in costs the browser a
  view or a gift. And each account that signs in on a browser takes on what was read there
  anonymously, so at a library one visitor can use up everyone's allowance, and one gift reaches them
  all. A browser's history could instead go only to its first account.
- **Are two stories one, if one only passed through the other's running story?** No. A sign-in
  looks at where each was when it was opened, and where it is now. So it can charge two views where
  one reader making the same visits would have paid one. It could instead go through the regroupings.
- **Does a story that moved between two running stories make them one?** At sign-in, a visitor's
  views are counted in the order they were made. If the one that moved was read first, it pays for
  their stories in both. If it wasn't, they count as two. They could instead always count as one.
- **Should a replay repeat an older version's mistakes?** It doesn't: it uses today's meter. Where an
  older one charged a reader too much, even an unchanged replay may differ from `recorded`, which
  stays true. Otherwise every old rule would have to be kept, and each visit would name its own.
- **How long are visits kept?** For ever, so that any month can be replayed. Nothing erases a reader.

## Rules that must always hold
1. Going back to a story that I've read and had unlocked costs me nothing that month, however it's
   renamed or regrouped. README.md gives the limit, for a story that only passes through.
2. When I sign in, I lose nothing that I had unlocked, and no story is counted twice.
3. Neither a gift nor a free view is spent on something that I could already open.
4. I only hit the wall when I have no way in, and I never get more free views than the allowance.
5. A gift link is only spent once.
6. A replay changes nothing, and under an unchanged policy it tells me what really happened.
7. Only editors can change stories or the policy, and only the site can act for readers.
8. Reading for free never unlocks anything by itself.
9. The health check doesn't say "ok" while readers are being refused for want of room.

## Other rules
Stories
- A story that editors haven't added gets 404, and costs nothing. The site decides what to show.
- A story or a running story answers to every name that it has had, and no other can take one.
  Neither can be deleted.
- A name or a reader's id has 1 to 500 bytes, is compared exactly, and isn't `.` or `..`.
- A new name or an account's id has to fit in a path. So it has no ASCII control character, and no
  part that's just `.` or `..`, where `/`, `\` and `;` divide the parts.
- Unlocking a story, by a free view or a gift, unlocks the running story that it's in for the month,
  including later additions. It also unlocks one that it's moved to, for as long as it's there, or
  for the month once the reader opens a story in that one.
- A story that leaves a running story stays unlocked for those who opened it while they had it
  unlocked, and for those who read it for free and had it kept, as README.md says. It doesn't for
  the rest.
- Regrouping never changes how many views a reader has used. But a visitor's stories that have since
  been grouped cost the account one view at sign-in.

The allowance
- A new allowance applies at once, to the month so far. It's at most 1,000, as is `gifts_per_month`.
- Merged histories can add up to more than the allowance. All that's in them stays unlocked.
- At sign-in, a visitor's free view isn't counted if the account has unlocked the running story that
  it was read in, or the one that it's in now.
- At sign-in, a visitor's free view isn't counted if the account had the story by a gift. A gift that
  was spent isn't given back.

Gifts
- Only a subscriber can make a gift link, and making it uses one of their month's gifts, whatever
  becomes of it. A new `gifts_per_month` applies at once.
- A link is for one story and the first reader who needs it. Its unlock ends with the month, as any
  other does, and is merged at sign-in, as any other is.
- A link lasts `gift_days` from when it was made (at most 3,650), even if the subscription ends.
- A reader whose link is no good is treated as if they had none, so they may spend a free view.

Replays
- Readers are taken to make the same visits, subscriptions and gift links under any policy. A gift
  that was really spent in another month stays spent. Spending it doesn't change the replay of a
  month that was over by then.
- A visitor who signs in that month is counted as one reader with the first account that they use.
- A story that a replay lists is changed for the whole month, whatever the replay turns off. Its
  running story needn't exist.
