// The stored data, and the rules that every change to it has to follow.
import server/saved_state { Tx }
import server/store
import ./fines { Terms }

// An id that staff choose, such as a barcode or a card number. It's safe in a URL's path.
pub type Code = Text where is_code(it), "must be 1 to 64 letters, digits, hyphens or underscores"

fn is_code(text: Str) -> Bool {
  1 <= text.size <= 64
    and text.bytes.all(byte => byte is 'a'..='z' | 'A'..='Z' | '0'..='9' | '-' | '_')
}

pub type State { pub classes: store.Table<Text, Terms> = store.Table() }
pub State is store.Tables

pub const database = saved_state.Database<State>.new()

pub State is saved_state.Stored {
  keeps_members = true

  fn rules(before: State, after: State, edit tx: Tx) {
    // A new table won't compile until it's listed here.
    State { classes } = after

    classes_stay = classes.all_changes(before.classes, (_, _, row) => row is not none)
    tx.guard_rule("a class is never removed, since items refer to it", classes_stay)
  }
}
