// The stored data, and the rules that every change to it follows.
import server/saved_state { Tx }
import server/store
import ./catalog { StoryId }

pub type State { pub story_names: store.Table<Text, StoryId> = store.Table(), pub last_id: Int = 0 }

pub State is store.Tables

pub const database = saved_state.Database<State>.new()

// Returns a number that's greater than any that it has returned before.
pub fn State.next_id(edit self) -> Int {
  @last_id += 1
  @last_id
}

pub State is saved_state.Stored {
  fn rules(before: State, after: State, edit tx: Tx) {
    // A new table won't compile until it's listed here. Give it a rule, or write `name: _`.
    State { story_names, last_id: _ } = after

    names_stay = story_names.all_old_rows(before.story_names, _ => false)
    kept_names = tx.keeps_rule("a name always leads to the same story", names_stay)
    proved require kept_names
  }
}
