# Reviews

## 2027-01-08, of 953e959
Two bugs, both of speed, and both need a reader of many thousands of stories. I found no wrong
decision, wrong report or lost data. Times are for `stet build`'s program, on four cores.

### Bugs
**1. One heavy reader makes a month's replay take minutes, or fail.**

Input, on a fresh service, in the shape that test/heavy_reader.py uses:
1. Add the running stories "r0" and "r1", the story "lead" in "r0", and N more stories, which go in
   "r0" and "r1" by turns.
2. The account "heavy" reads "lead" (`free_view`), subscribes, and reads each of the N stories once,
   as an archiver or a media monitor might.
3. `POST /replays` with just this `month`.

Right answer: a report of 1 reader, 1 `free_view` and N `subscription` views, within seconds.
README.md allows for a reader of 150,000 stories, and says that 3 million visits replay in 3 s.

What it did:

| N | The replay | The same, with `"running_stories": false` |
|-|-|-|
| 20,000 | 9 to 16 s | 0.03 s |
| 40,000 | 62 to 105 s | 0.06 s |
| 150,000 | 504 after 10 minutes, and no report | 0.2 s |

Other tests shared the machine for part of the last row. `"only": ["lead"]`, which reports on one
view, is about as slow (61 to 79 s at 40,000), so editors can't leave that reader out. Visits are
kept for ever, so the month stays that way. It needs no subscription: a visitor with one free view
who asks for the same 20,000 stories takes the replay from 0.02 s to 2.7 s. Live views carried on.

**2. A sign-in to an account of 20,000 stories can hold up everyone's views for 9 s.**

Input, with `free_views` of 1,000, which is the most that's allowed:
1. The account "h" reads 20,000 stories that are all in one running story, for one free view.
2. The visitor "v" reads K other stories, each in a running story of its own.
3. v signs in as h, and meanwhile another visitor asks for a story.

Right answer: both get their replies at once. README.md says that a sign-in "took under 0.2 s for
20,000 stories, and 1.6 s for 150,000", and here the two have read at most 21,000.

What it did: the meter was right, but with K = 1,000 the sign-in took 9 to 11 s, and the other
visitor's view waited 9.4 s. With K = 50 it took 0.6 s. With K = 5 it took 0.09 s, so the default
allowance is safe.

### For the owner to decide
README.md or NOTES.md allows each of these. I tried them, and they could hurt someone.
- **One gift link can let in any number of accounts.** A visitor opens a subscribers' story by a
  gift. Accounts x, y and z then sign in on that browser, and each gets `earlier_unlock` for it.
- **New visitor ids get an account past its allowance.** With `free_views` of 1, four visitors each
  read a story and sign in as ann. She has all four, with `used` of 4.
- **A story that passes through an unlocked running story is lost again.** A visitor pays for a story
  in "r", and reads "b" in an emergency. That ends, and editors move "b" into "r" and out again. With
  no views left, the visitor gets `wall` for "b", though SPEC.md says that returning to an unlocked
  story is free "even after it's renamed or regrouped".
- **A bad gift link costs a free view without asking.** With a made-up code, a visitor's last free
  view is spent. The reply says `"gift": "unknown"`, but only afterwards.
- **A view that would keep too much is refused every time.** An account with a 500-byte id reads
  135,000 stories of one running story as a subscriber, and the subscription ends. Its view of one
  of them then gets 413 after 10 s, as does a retry, though it has all of its free views.
- **`only` still meters other stories,** which is the open question in NOTES.md. A reader who spent
  their free view elsewhere is walled in a replay of just one story. I'd keep that, for rule 6.

### What I tried
- A model of my own, against the built program: 420 random runs of 300 steps, with renames,
  regroupings, audiences, gifts, sign-ins, 649 kills and 9,477 replays of every kind, with and
  without `only`. Every decision, meter and report agreed.
- Odd names and ids (slashes, `%2e%2e`, NUL, 500 bytes, combining marks), extreme times, nulls,
  misspelled and repeated fields, a 1 MiB `only`, and paging with another account's cursor.
- Strangers and the wrong kind of token, and repeats under an idempotency key, also after a restart.
- Many callers at once, for one gift, one last free view and a month's last links.
- A kill while busy, a second server on the same folder, a data file cut short after a clean stop,
  and a limit on file size (507, then 503 from `/healthz`, and views resume once it's lifted).

Not tried: the end of a month or a change of clock, which I left to the project's own tests, and
data from an older version.

## 2027-01-08, a second review, of 6c1dd1d
The code is the same, so the two bugs above still stand. I looked where that review didn't, and found
three more: one of speed, and two that are small and rare. I found no wrong decision, wrong report or
lost data.

### Bugs
**3. An account that many browsers have signed in to has slow views, and they hold up everyone's.**

Input, on a fresh service with the default policy:
1. Add 20,000 stories. The account "uni" subscribes, as a university or a firm might for its staff.
2. 4,000 visitors each spend their 5 free views on different stories, and sign in as uni.
3. For comparison, the subscriber "own" reads the same 20,000 stories itself.
4. Add more stories, some of them in a running story, and let uni and own read them by turns.

Right answer: both are about as quick as a new subscriber, who took 1 ms. README.md says that "a
reader's 20,000th story is decided about as quickly as their first", and only excepts the sign-in
and a view or two in each running story.

What it did: the answers were right, but uni's views stayed slow, even after a restart.

| | uni | own |
|-|-|-|
| A story that stands alone (median of 200) | 7 ms | 1 ms |
| A story in a running story (median of 200) | 12 ms | 1.2 ms |
| Other visitors' views a second, while the account reads | 110 to 120 | 4,800 to 5,200 |

For the last row, the account and the visitors each kept 16 connections busy. With 1,000 browsers and
5,000 stories, uni's column was 3 ms, 4 ms and 370. Older data has it too: a subscriber who read
20,000 stories of an unlocked running story under 59209a2 takes 3.7 ms, against a new one's 0.85 ms.

**4. A story that an early version accepted can never be freed, restricted, regrouped or renamed.**

Input: under 22179ba, `POST /stories` with `{"name": "./flood"}`. Start today's program on that data,
and send `PATCH /stories/.%2Fflood` with `{"emergency": {}}`.

Right answer: some way to free it. SPEC.md has editors decide which stories are free, and NOTES.md
only rules out such a name if it's new.

What it did: 400 with `odd_path`, as for a rename. The story is still listed, and still costs readers
a free view. An earlier closing note mentions this, but neither README.md nor NOTES.md does. It only
matters if data from before c847437 is in use.

**5. Just after a month's end, a small step back of the clock makes `GET /meter` show the wrong month.**

Input, with `free_views` of 1: at 00:00:05 on 1 February, visitor v reads "a" (`free_view`). The
clock is set back 30 s. Send `GET /meter?visitor=v`, and then v asks for "b".

Right answer: the two agree on whether v has a view left, whichever month they choose.

What it did: the meter had `used` of 0, `remaining` of 1 and `resets_at` of 1 February. The view got
`wall`, with `used` of 1 and `resets_at` of 1 March. After steps back of over a minute, they agreed.

### For the owner to decide
README.md or NOTES.md allows each of these. I tried them, and they could hurt someone.
- **`/healthz` says "ok" while a broken disk refuses every view.** With a read-only disk, with syncs
  that fail with EIO, or with the data folder replaced while in use, every view got 503 and every
  health check got 200. Rule 9 only covers a lack of room, but the harm is the same.
- **A gift can be spent for a moment's reading.** A visitor opens a subscribers' story by a new
  30-day link at 23:59:59 UTC on 31 January, and reloads at midnight. They get `subscribers_only` and
  `already_spent`. In New York, that's 7 in the evening.
- **A replay counts one person twice if they signed in the month before.** A visitor signs in as ann
  in January. In February the browser and ann each read a story, and that month has 2 `readers`.

### What I tried
- A model of my own, against the built program with a clock that I set: 320 random runs of 400 steps,
  with 6,302 moves of the clock, 637 kills, 4,405 repeats under a key and 12,153 replays. The clock
  stopped on both sides of a month's end and of expiries, and went back by 2 minutes to a month. Every
  decision, meter, list of gifts and report agreed. So did the counts when 32 callers crossed midnight.
- Older data: 240 of those runs began on 22179ba, 59209a2 or c4a9f4d, and were upgraded after a kill.
- A month of 5 million readers, which replays in 8 s and 2.4 GB. Four such replays at once finished,
  or got 507 under `STET_MEMORY` of 256M to 3G, and no view failed meanwhile.
- A running story of 300,000 stories, and 3,000 connections at once.
- Writes and syncs that fail (ENOSPC, EDQUOT, EIO, EROFS), after which views resumed, and a data folder
  behind a link. It won't start if a table's file is cut short or missing. With one bit flipped, a few
  views got 500 with `damaged`.
- 20,439 odd names and ids through bodies, paths and queries, and odd policies, months and times.

Not tried: backups and restoring them, a real power cut, and a run of more than a few minutes.
