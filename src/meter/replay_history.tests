import random

// Lone stories, which take the history close to having an index.
fn padded(size: Int) -> ReplayHistory {
  var indexed = ReplayHistory()
  for story in 0..size {
    view = View { story: StoryId(100 + story), allowance: 0, is_free: true }
    _ = indexed.view(view, Grouping(), [])
  }

  indexed
}

fn random_view(edit rng: random.Rng) -> View {
  View {
    story: StoryId(rng.below(6)),
    allowance: 2,
    is_free: rng.chance(0.6),
    has_gift: rng.chance(0.2),
    restriction: if rng.chance(0.2) { :subscribers_only } else { none },
  }
}

test "an index changes nothing that a view or a sign-in does" {
  set_time_limit(2m)
  start = padded(longest_unindexed + each(-2, 1))
  for seed in 0..5_000 {
    var indexed = copy start, plain = copy start.history, visitor = History()
    var grouping = Grouping(), moves = List<Move>(), rng = random.new(seed)
    for _ in 0..30 {
      match rng.below(10) {
        0..=3 => for _ in 0..if rng.chance(0.02) { 2 * longest_unindexed } else { 1 } {
          story = StoryId(rng.below(6))
          moves.push(Move { story, from: grouping.get(story) })
          running = if rng.chance(0.8) { some(RunningId(rng.below(4))) } else { none }
          catalog.regroup(edit grouping, story, running)
        }
        4..=5 => _ = visitor.view(random_view(edit rng), grouping)
        6 => {
          indexed.merge(visitor, grouping, moves)
          plain.merge(visitor, grouping)
          if rng.chance(0.5) { visitor = History() }
        }
        else => {
          view = random_view(edit rng)
          expect indexed.view(view, grouping, moves) == plain.view(view, grouping)
        }
      }

      expect indexed.history == plain
    }
  }
}
