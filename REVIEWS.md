# Reviews

## 2027-01-08, of 953e959
Two bugs, both of speed, and both need a reader of many thousands of stories. I found no wrong
decision, wrong report or lost data. Times are for `stet build`'s program, on four cores.

### Bugs
**1. One heavy reader makes a month's replay take minutes, or fail.**

Input, on a fresh service, in the shape that test/heavy_reader.py uses:
1. Add the running stories "r0" and "r1", the story "lead" in "r0", and N more stories, which go in
   "r0" and "r1" by turns.
2. The account "heavy" reads "lead" (`free_view`), subscribes, and reads each of the N stories once,
   as an archiver or a media monitor might.
3. `POST /replays` with just this `month`.

Right answer: a report of 1 reader, 1 `free_view` and N `subscription` views, within seconds.
README.md allows for a reader of 150,000 stories, and says that 3 million visits replay in 3 s.

What it did:

| N | The replay | The same, with `"running_stories": false` |
|-|-|-|
| 20,000 | 9 to 16 s | 0.03 s |
| 40,000 | 62 to 105 s | 0.06 s |
| 150,000 | 504 after 10 minutes, and no report | 0.2 s |

Other tests shared the machine for part of the last row. `"only": ["lead"]`, which reports on one
view, is about as slow (61 to 79 s at 40,000), so editors can't leave that reader out. Visits are
kept for ever, so the month stays that way. It needs no subscription: a visitor with one free view
who asks for the same 20,000 stories takes the replay from 0.02 s to 2.7 s. Live views carried on.

**2. A sign-in to an account of 20,000 stories can hold up everyone's views for 9 s.**

Input, with `free_views` of 1,000, which is the most that's allowed:
1. The account "h" reads 20,000 stories that are all in one running story, for one free view.
2. The visitor "v" reads K other stories, each in a running story of its own.
3. v signs in as h, and meanwhile another visitor asks for a story.

Right answer: both get their replies at once. README.md says that a sign-in "took under 0.2 s for
20,000 stories, and 1.6 s for 150,000", and here the two have read at most 21,000.

What it did: the meter was right, but with K = 1,000 the sign-in took 9 to 11 s, and the other
visitor's view waited 9.4 s. With K = 50 it took 0.6 s. With K = 5 it took 0.09 s, so the default
allowance is safe.

### For the owner to decide
README.md or NOTES.md allows each of these. I tried them, and they could hurt someone.
- **One gift link can let in any number of accounts.** A visitor opens a subscribers' story by a
  gift. Accounts x, y and z then sign in on that browser, and each gets `earlier_unlock` for it.
- **New visitor ids get an account past its allowance.** With `free_views` of 1, four visitors each
  read a story and sign in as ann. She has all four, with `used` of 4.
- **A story that passes through an unlocked running story is lost again.** A visitor pays for a story
  in "r", and reads "b" in an emergency. That ends, and editors move "b" into "r" and out again. With
  no views left, the visitor gets `wall` for "b", though SPEC.md says that returning to an unlocked
  story is free "even after it's renamed or regrouped".
- **A bad gift link costs a free view without asking.** With a made-up code, a visitor's last free
  view is spent. The reply says `"gift": "unknown"`, but only afterwards.
- **A view that would keep too much is refused every time.** An account with a 500-byte id reads
  135,000 stories of one running story as a subscriber, and the subscription ends. Its view of one
  of them then gets 413 after 10 s, as does a retry, though it has all of its free views.
- **`only` still meters other stories,** which is the open question in NOTES.md. A reader who spent
  their free view elsewhere is walled in a replay of just one story. I'd keep that, for rule 6.

### What I tried
- A model of my own, against the built program: 420 random runs of 300 steps, with renames,
  regroupings, audiences, gifts, sign-ins, 649 kills and 9,477 replays of every kind, with and
  without `only`. Every decision, meter and report agreed.
- Odd names and ids (slashes, `%2e%2e`, NUL, 500 bytes, combining marks), extreme times, nulls,
  misspelled and repeated fields, a 1 MiB `only`, and paging with another account's cursor.
- Strangers and the wrong kind of token, and repeats under an idempotency key, also after a restart.
- Many callers at once, for one gift, one last free view and a month's last links.
- A kill while busy, a second server on the same folder, a data file cut short after a clean stop,
  and a limit on file size (507, then 503 from `/healthz`, and views resume once it's lifted).

Not tried: the end of a month or a change of clock, which I left to the project's own tests, and
data from an older version.
