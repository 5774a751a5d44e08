// The stored data, and the rules that every change to it has to pass.
import server/saved_state { Tx }
import server/store
import ./access { organizer_role }
import ./survey { Survey }

pub type State { pub surveys: store.Table<Text, Survey> = store.Table() }
pub State is store.Tables

pub const database = saved_state.Database<State>.new()

// Deletes what's kept about a member who has left. The library calls it as that member.
pub fn State.remove_member(edit self, edit _tx: Tx, _member_id: Str) {
  State { surveys: _ } = self  // A new table won't compile until it's listed here.
}

pub State is saved_state.Stored {
  keeps_members = true

  fn rules(before: State, after: State, edit tx: Tx) {
    State { surveys } = after  // A new table won't compile until it's listed here.

    is_organizer = tx.role >= organizer_role
    only_added = surveys.all_changes(before.surveys, (_, was, _) => was is none and is_organizer)
    tx.guard_rule("a survey is added by an organizer, and never changes", only_added)
  }
}
