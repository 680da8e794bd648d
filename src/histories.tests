import random
import ./catalog { Grouping }
import ./meter { View }
import ./month { month_of }
import ./reader { account, visitor }

const january = month_of(Moment.epoch())
const readers = [visitor("phone"), account("ann")]

// Views are far cheaper here than in a scene, so this reaches rare orders of steps.
test "views and sign-ins do to a saved history what they do to a whole one" {
  set_time_limit(2m)
  is_ever_restricted = each(false, true)
  for seed in 0..10_000 {
    var state = State {}, wholes = [History(), History()], rng = random.new(seed)
    for _ in 0..30 {
      (who, story) = (rng.below(2), StoryId(rng.below(4)))
      match rng.below(10) {
        0..=2 => state.regroup(story, [RunningId(10), RunningId(11)].get(rng.below(3)))
        3 => {
          wholes[1].merge(copy wholes[0], state.grouping)
          merge(edit state, january, readers[1], readers[0])
        }
        else => {
          var facts = View {
            story,
            allowance: 1,
            is_free: rng.chance(0.5),
            has_gift: rng.chance(0.3),
          }

          if is_ever_restricted and rng.chance(0.5) { facts.restriction = :subscribers_only }
          expect view(edit state, january, readers[who], facts)
            == wholes[who].view(facts, state.grouping)
        }
      }

      for at, reader in readers {
        expect (seed, load_whole(state, january, reader)) == (seed, wholes[at])
      }
    }
  }
}
