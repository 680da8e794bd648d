// A name leads to one id for ever. Renaming adds a name, so old links keep working, and can't be
// made to lead to something else.
import error
import server/store

// Fails if the name is, or ever was, another's.
pub fn give<Id: Copy + Owned + Equal>(edit names: store.Table<Text, Id>, name: Str, id: Id) {
  match names.get(name) {
    none => names.insert(name, copy id)
    some(holder) => if holder != id { fail error.conflict(code: "name_taken") }
  }
}
