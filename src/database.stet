// All that's saved, and the only ways to change it.
import bytes { Bytes }
import ./problem { Problem }
import ./query { Query }
import ./tables { Tables }

pub type Database { pub readonly tables: Tables, pub readonly queries: List<Query> = [] }

pub Database is Bytes { is_saved = true }

pub fn Database.empty() -> Database { Database { tables: Tables.empty() } }

// Makes a change to the tables, unless it fails, and returns what it did.
pub fn Database.change_tables<T, E>(edit self, change: fn(edit Tables) -> T fails E) -> T {
  var changed = copy @tables
  outcome = change(edit changed)
  @tables = changed
  outcome
}

fn Database.position_of(self, name: Str) -> Size {
  @queries.find_where(each => each.name == name)
    else fail Problem.invalid("there's no query named {name}")
}

pub fn Database.query_named(self, name: Str) -> read Query { @queries[@position_of(name)] }

// Saves a query, and returns whether it replaced one of the same name.
pub fn Database.define(edit self, take defined: Query) -> Bool {
  at = @queries.find_where(each => each.name == defined.name) else {
    @queries.push(defined)
    return false
  }

  @queries[at] = defined
  true
}

pub fn Database.forget(edit self, name: Str) { _ = @queries.remove(@position_of(name)) }
