# Free Article Meter

This is the paywall of a news site, as an HTTP service that stores its own data. Each reader gets a
few free stories a month. The site asks the service about every view, and is told whether to show the
story or the wall. Going back to a story is free, and so is the rest of a *running story*, which is
several stories that editors have grouped to count as one. Subscribers can give a story away by a
gift link. When a visitor signs in, what they've read is merged into their account.

Editors describe the stories and set the policy. They can also *replay* a month's visits under another
policy, to see how many readers would have hit the wall.

## Running it
The service needs a token for the editors, and one for the site's own servers. Each of those settings
is a comma-separated list of `name:token`. Outside this example, use long random tokens.

    stet build
    export EDITOR_TOKENS=eve:[REDACTED] SITE_TOKENS=web:[REDACTED]
    tmp/main

It listens on `HOST` and `PORT` (127.0.0.1:8080), and keeps its data in the folder `DATA` (data). In
another shell, add two stories about an election, and let a visitor read one, sign in and read the
other. Then ask what a policy of no free views would have done.

    editor() { curl -s -H 'authorization: Bearer [REDACTED]' "127.0.0.1:8080$1" --json "$2"; echo; }
    site() { curl -s -H 'authorization: Bearer [REDACTED]' "127.0.0.1:8080$1" --json "$2"; echo; }

    editor /running-stories '{"name": "election"}'
    editor /stories '{"name": "polls-open", "running_story": "election"}'
    editor /stories '{"name": "results", "running_story": "election"}'
    site /views '{"visitor": "cookie-1", "story": "polls-open"}'
    site /sign-ins '{"visitor": "cookie-1", "account": "ann"}'
    site /views '{"account": "ann", "story": "results"}'
    editor /replays '{"month": "'$(date -u +%Y-%m)'", "free_views": 0}'

The first view's `reason` is `free_view`. The second's is `earlier_unlock`, and Ann has still only
used one of her five views. The replay says that 1 reader would be `newly_walled`.

## How a view is decided
A reader is let in by the first of these that applies: an emergency, during which a story is free for
everyone, a subscription, an earlier unlock, a gift link, or one of the month's free views. Otherwise
they hit the wall. A free view or a gift *unlocks* the story, and its running story, for the month.

A story's *audience* is `everyone`, `accounts` or `subscribers`. A reader who's outside it can't
spend a free view on it, and an earlier unlock only lets them in if they've already read that very
story this month. An emergency or a gift link lets anyone in.

Each account that signs in on a browser takes on that visitor's history. **A new visitor id at
sign-out** keeps people at a shared computer apart, and also starts a new allowance.

### Reading for free
A story that's opened in an emergency or as a subscriber is *read for free*. That costs nothing and
unlocks nothing, but it's remembered for the month. The story is *kept*, which unlocks it for the rest
of the month, at either of these moments:
- The reader opens a story that's then in the same running story, and that one is unlocked for them,
  or they spend a free view or a gift on it. The view's reason makes no difference.
- A visitor signs in, they or the account have read it, and it's in a running story that the merged
  history has unlocked.

A story that only passes through an unlocked running story, between those moments, isn't kept.

## Routes
Bodies are JSON, times are RFC 3339, and `?` marks an optional field. A failure is
`{"error": code, "message": …}`. Send a slash in a name as `%2F` in a path. A list has the newest
first. It takes a `limit` of 1 to 200 (50), and `from`, which is the last page's `next`. Any number of
writes may have an `idempotency-key` header, and for a day a repeat gets the first reply.

### For the site
| The site calls | With | To |
|-|-|-|
| `POST /views` | `visitor` or `account`, `story`, `gift?` | Decide a view |
| `POST /sign-ins` | `visitor`, `account` | Merge the visitor's history into the account, and get its meter |
| `GET /meter` | `?visitor=` or `?account=` | Get that reader's `allowance`, `used`, `remaining` and `resets_at` |
| `PUT /accounts/ID/subscription` | `until` | Start or renew one. `GET` shows it, and `DELETE` ends it |
| `POST /accounts/ID/gifts` | `story` | Get a `code` to put in a gift link. `GET` lists them, with how many are `remaining` |

A view's reply is 200, even at the wall. It has `allowed`, the reader's `meter`, and a `reason`:
`emergency`, `subscription`, `earlier_unlock`, `gift` or `free_view`, or for a refusal `wall`,
`accounts_only` or `subscribers_only`. If a gift's code was sent, `gift` says how it stood on
arrival: `valid`, `unknown`, `other_story`, `expired` or `already_spent`. It's only spent if the
reason is `gift`.

### For editors
| Editors call | With | To |
|-|-|-|
| `POST /stories` | `name`, `emergency?`, `running_story?`, `audience?` (`everyone`) | Add a metered story. `GET` lists them |
| `PATCH /stories/NAME` | any of those | Rename, free, regroup or restrict it. A null ends the emergency or the grouping. `GET` shows it |
| `POST /running-stories` | `name` | Add one. `GET` lists them |
| `PATCH /running-stories/NAME` | `name` | Rename it |
| `PATCH /policy` | `free_views?` (5), `account_free_views?` (null), `gifts_per_month?` (10), `gift_days?` (30) | Change the policy. `GET` shows it |
| `POST /replays` | `month`, `only?`, and what to change | See who would have hit the wall |

An `emergency` is `{}`, which lasts until it's ended, or `{"until": time}`. While
`account_free_views` is null, accounts get `free_views`, as visitors always do.

### Replays
A replay may set `free_views` and `account_free_views`, which may be null. It may turn off
`gift_links`, `emergencies`, `running_stories` or `audiences` with `false`, and list `stories`, each
as `{"name", "access"?: "metered" or "free", "running_story"?, "audience"?}`.
Whatever it leaves out stays as it was at each visit. The reply has the number of `readers`, how many
are `newly_walled` and `no_longer_walled`, and for both `recorded` and `replayed`, `readers_walled`
and the `views` by reason. Any of the three refusals counts as being walled.

`only` is a list of one or more stories' names, and narrows the report to them. `views` are then
those stories' views, `readers` are those who asked for one of them, and a reader is walled if they
were refused one. **Other stories still count against the allowance,** and unlock their running
stories, as they really did.

## When it can't save
A write gets 507 if there's no room to save it, on the disk or in the server's memory. It gets 503 if
the disk fails or is read-only, or the data folder has been replaced, and 500 with `damaged` if it
meets a damaged file. Every view is recorded, so that goes for a subscriber's too, and in an
emergency. **None of these is the wall,** and the site must choose what readers see then.

`GET /healthz` needs no token. It answers 503 for 60 seconds after the last such refusal, and then
goes back to 200 by itself. A bad request or a failed replay doesn't count. **A disk that hangs leaves
`/healthz` at 200 until a write is refused,** and with little traffic, writes may just go on waiting.

## Speed and limits
On four cores, the service decided 12,000 to 17,000 views a second. A reader's 20,000th story is
decided about as quickly as their first, however they came by the rest. That's about 0.5 ms, also for
an account that 4,000 browsers have signed in to. A large history that an older version saved may stay
slow until its month ends.

A sign-in goes through all that the visitor and the account have read, once, whatever the allowance.
So may a reader's first view in a running story, or the one that unlocks it. That took under 0.1 s for
20,000 stories, and 0.7 s for 150,000, while other writes waited. The store refuses a change of over
64 MiB with 413, which is 120,000 stories and running stories at once if an id has 500 bytes.

A replay's time grows in step with the month's visits, and with what accounts take on at sign-ins.
One reader's 150,000 visits took 0.2 s, and 3 million by 600,000 readers took 4 s and 520 MB. A replay
may take up to 10 minutes and 4 GiB. One that runs out of memory gets 507, as 1.7 million readers do
under `STET_MEMORY=1G`, and views carry on. A replay's body may have 1 MiB, or about 20,000 names of
50 bytes.

## What's proved
`stet prove --thorough` checks the proofs. They trust the store. They start from a request that has
been read, so they take it that the right reader, story, time and settings are passed on. They don't
say that a request finishes, or how soon.

### Views
- A story that a reader has opened by a free view, a gift or an earlier unlock is let in for the rest
  of the month and costs nothing, whatever its audience and grouping are by then. That doesn't cover
  the other stories in its running story. Until they're opened, editors can close them again.
- A gift or a free view is spent exactly when the reader has no other way in, and the gift goes
  first. A free view is only spent if they're in the story's audience, and have one left. A reader
  with no way in at all is refused, with `wall` if they're in the audience, and otherwise with
  `accounts_only` or `subscribers_only`.
- A reader who's outside a story's audience, and hasn't read it that month, is only let in by an
  emergency or a gift. An account has also read whatever it took on from a browser at a sign-in.
- A refusal is recorded, and leaves the reader's history and every gift as they were.
- A story that's read for free is remembered, and that alone unlocks nothing and costs nothing. It's
  unlocked at exactly the moments that "Reading for free" gives, and then stays unlocked.
- For speed, a view loads only part of a reader's history. It comes out just as if it had loaded it
  all, also on data that an older version saved.
- Changing one reader's history makes no difference to another's meter, or to the answer that they
  get for a view. That goes for a browser and its account too. But a sign-in gives the account the
  browser's history, and whoever has a gift link can see that it's spent.

### Sign-ins
- The account ends up with every unlock of both histories, and no story is counted twice.
- A visitor's free view is only counted for the account if it was spent on something that the account
  hadn't unlocked. It isn't counted if its story shares a running story with one that is. For that, a
  story is in both the running story that it was in at that view, and the one that it's in now.
- No view is handed back. The account's own views all stay counted. So does each of the visitor's
  that's new to the account, unless another of theirs is counted for the same running story. The
  total can be more than the allowance.

### Every route
- No route hands a free view back, forgets a free read, or makes a name lead to another story.
- A new gift link is a subscriber's, and lasts the `gift_days` of that moment. No route changes its
  story or its expiry, removes it early or spends it late. The gift that lets a reader in is marked as
  spent, and no route can change a spent gift.
- Each change to a grouping, a history or whether a gift is spent is recorded for replays, and no
  route edits or removes what's recorded.

### Replays
- `only` selects just the stories that it names, and refuses an unknown name.
- The recorded and the replayed `views` each add up to the number of views that the stories in `only`
  had that month, or that all stories had if it's left out. The recorded ones are right for each
  reason.
- A replay that changes nothing has the same `recorded` and `replayed`, and nobody newly or no longer
  walled. That holds for any choice of stories, and even if the clock has been set back.
- For speed, a replay keeps an index of a long history. Under any policy, each view comes out just as
  it would without one.
- As a replay decides each view, a story that's listed as free, as metered or in a running story
  stays so, whatever is turned off.

The proofs of a replay's numbers are for data that this version made, starting from an empty store.
Nothing checks the saved histories against the record as the server runs.

The rules that are named in `State.rules` are also checked at run time, at every change.

## What's only tested
`stet test --thorough --scripts` runs the tests. These things are tested, and not proved:
- Requests are read and replies are written correctly, including a view's `allowed` and the numbers in
  a `meter`.
- Editors' changes and subscriptions are saved as they were sent. Names and numbers are held to their
  limits, and a month begins and ends when it should.
- Each route only takes its own kind of token, and editors and strangers can't tell who read a story.
  A replay does tell editors whether it was a visitor, an account or a subscriber, and with `only`,
  how many readers two stories share.
- A subscriber who asks for a link gets one, up to the month's limit. A reader whose link is no good
  is told the right reason.
- A replay makes the changes that were asked for and no others, and reports the reasons that follow
  from them. The compiler checks that a replay saves nothing.
- Any replay counts its readers and walled readers correctly, and putting every story in `only` gives
  the same report as leaving it out.
- The health check fails on a disk that's full or fails its syncs, a replaced data folder and a
  damaged file. A read-only disk and one that hangs were only tried by hand.
- The free views, gifts and subscription that are shown are what a reader then gets, however the clock
  is set.
- Views, sign-ins and replays keep their speed, for each way of coming by a large history.

The tests also compare the whole server with a plain model on 1,200 random runs, in which a month may
end, and links, subscriptions and emergencies run out. In half of them, audiences and the accounts'
allowance change too. Their replays change any mix of the allowances, the switches and the stories,
with and without `only`, and every number in the reports is compared.

Simulations try requests at the same time, crashes and disk faults. The scripts in test/ run the built
program on the largest inputs, a busy day of idempotency keys, readers of up to 40,000 stories, and a
lack of memory.

## Reading on
NOTES.md has the rest of the rules, and AGENTS.md says where things are in the code.
