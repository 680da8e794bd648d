import random
import ./catalog { Grouping }
import ./meter { View }
import ./month { month_of }
import ./reader { account, visitor }

const january = month_of(Moment.epoch())
const readers = [visitor("phone"), account("ann")]

// A history of this many free views, of stories that the test has no other use for.
fn row_of(views: Int) -> History {
  var row = History()
  for story in 0..views {
    _ = row.view(View { story: StoryId(100 + story), allowance: 1_000 }, Grouping())
  }

  row
}

// Views are far cheaper here than in a scene, so this reaches rare orders of steps.
fn compare_with_whole(seed: Int, is_ever_restricted: Bool, row: History, views_left: Int) {
  var state = State {}, wholes = [copy row, copy row], rng = random.new(seed)
  if row != History() {
    for reader in readers { state.histories.put((january, reader), row) }
  }

  for _ in 0..30 {
    (who, story) = (rng.below(2), StoryId(rng.below(4)))
    match rng.below(10) {
      0..=2 => state.regroup(story, [RunningId(10), RunningId(11)].get(rng.below(3)))
      3 => {
        wholes[1].merge(copy wholes[0], state.grouping)
        merge(edit state, january, readers[1], readers[0])
      }
      else => {
        var facts = View {
          story,
          allowance: row.counted.size + views_left,
          is_free: rng.chance(0.5),
          has_gift: rng.chance(0.3),
        }

        if is_ever_restricted and rng.chance(0.5) { facts.restriction = :subscribers_only }
        expect view(edit state, january, readers[who], facts)
          == wholes[who].view(facts, state.grouping)
      }
    }

    for at, reader in readers {
      expect (seed, load_whole(state, january, reader)) == (seed, wholes[at])
      expect used(state, january, reader) == wholes[at].counted.size
    }
  }
}

test "views and sign-ins do to a saved history what they do to a whole one" {
  set_time_limit(2m)
  is_ever_restricted = each(false, true)
  for seed in 0..10_000 { compare_with_whole(seed, is_ever_restricted, History(), 1) }
}

test "they do so as its row fills up, and if an older version saved a larger one" {
  set_time_limit(2m)
  row = row_of(room_in_row + each(-2, 0, 5))
  for seed in 0..2_000 { compare_with_whole(seed, seed % 2 == 0, row, 2) }
}
