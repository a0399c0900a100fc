// All that's saved, and the only ways to change it.
import bytes { Bytes }
import ./tables { Tables }

pub type Database { pub readonly tables: Tables }

pub Database is Bytes { is_saved = true }

pub fn Database.empty() -> Database { Database { tables: Tables.empty() } }

// Makes a change to the tables, unless it fails, and returns what it did.
pub fn Database.change_tables<T, E>(edit self, change: fn(edit Tables) -> T fails E) -> T {
  var changed = copy @tables
  outcome = change(edit changed)
  @tables = changed
  outcome
}
