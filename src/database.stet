// All that's saved, and the only ways to change it.
import bytes { Bytes }
import ./evaluate
import ./problem { Problem }
import ./query { Query, returns_nothing }
import ./tables { RowId, Tables, are_removable, rows_left }

// A plan that has been previewed. It's open until the tables or the queries change.
pub type SavedPlan =
  | open_with_code(query: Query, removals: List<RowId>, code: Text)  // Its preview ends with this.
  | open_without_code(query: Query, removals: List<RowId>)  // Only the first version made these.
  | outdated
  | committed

pub SavedPlan is Bytes { open_without_code as "open" }

pub type Database {
  pub readonly tables: Tables,
  pub readonly queries: List<Query> = [],
  pub readonly plans: List<SavedPlan> = [],  // Plan 1 is first.
}
  // Any change to the tables or the queries closes every plan.
  claim every method {
    if @tables != old @tables or @queries != old @queries { are_closed(@plans) }
  }

  // A plan is never altered or reopened, and its number is never given to another.
  claim every method {
    @plans.size >= old @plans.size and every at in 0..old @plans.size {
      @plans[at] == (old @plans)[at] or @plans[at] is :outdated | :committed
    }
  }

pub Database is Bytes { is_saved = true }

pub spec fn are_closed(plans: [SavedPlan]) -> Bool {
  every plan in plans { plan is :outdated | :committed }
}

fn close_all(edit plans: List<SavedPlan>) {
  claim are_closed(plans) and plans.size == old plans.size

  for edit plan in plans {
    if plan is :open_with_code(_, _, _) | :open_without_code(_, _) { plan = :outdated }
  }
}

pub fn Database.empty() -> Database { Database { tables: Tables.empty() } }

// Makes a change to the tables, unless it fails, and returns what it did.
pub fn Database.change_tables<T, E>(edit self, change: fn(edit Tables) -> T fails E) -> T {
  var changed = copy @tables
  outcome = change(edit changed)
  if changed != @tables {
    @tables = changed
    close_all(edit @plans)
  }

  outcome
}

fn Database.position_of(self, name: Str) -> Size {
  @queries.find_where(each => each.name == name)
    else fail Problem.invalid("there's no query named {name}")
}

pub fn Database.query_named(self, name: Str) -> read Query { @queries[@position_of(name)] }

// Whether the two lists have the same queries, apart from any of this name.
pub spec fn keeps_others(before: [Query], after: [Query], name: Str) -> Bool {
  (every each in before { each.name == name or after.has(each) })
    and (every each in after { each.name == name or before.has(each) })
}

pub spec fn has_unique_names(queries: [Query]) -> Bool {
  every later in 0..queries.size {
    every at in 0..later { queries[at].name != queries[later].name }
  }
}

// Saves a query, and returns whether it replaced one of the same name.
pub fn Database.define(edit self, take defined: Query) -> Bool {
  claim result == (old @queries).any(each => each.name == old defined.name)
  claim @queries.has(old defined) and keeps_others(old @queries, @queries, old defined.name)
  claim if has_unique_names(old @queries) { has_unique_names(@queries) }

  if @queries.has(defined) { return true }
  close_all(edit @plans)
  at = @queries.find_where(each => each.name == defined.name) else {
    @queries.push(defined)
    return false
  }

  @queries[at] = defined
  true
}

pub fn Database.forget(edit self, name: Str) {
  claim succeeds == (old @queries).any(each => each.name == name)
  claim keeps_others(old @queries, @queries, name)
  claim if has_unique_names(old @queries) {
    has_unique_names(@queries) and not @queries.any(each => each.name == name)
  }

  _ = @queries.remove(@position_of(name))
  close_all(edit @plans)
}

pub fn Database.next_plan_number(self) -> Int { @plans.size + 1 }

// Saves removals that clear a query from the tables as they are now, under the next plan number.
pub fn Database.open_plan(
  edit self,
  take cleared: Query,
  take removals: List<RowId>,
  take code: Text,
) {
  claim @plans.size == (old self).next_plan_number()
  claim @plans == old @plans + [SavedPlan.open_with_code(old cleared, old removals, old code)]
  claim @tables == old @tables

  @plans.push(:open_with_code(cleared, removals, code))
}

// Removes all of a plan's rows, and returns how many there were.
pub fn Database.commit(edit self, number: Int, code: Str) -> Int {
  // Only an open plan is committed, and only by its own code. Just its rows go, none of them is
  // protected, and its query then returns nothing.
  claim if succeeds {
    1 <= number <= old @plans.size
      and (old @plans)[number - 1] is :open_with_code(cleared, removals, its_code)
      and code == its_code
      and are_removable(old @tables.rows, removals)
      and @tables.rows == rows_left(old @tables.rows, removals)
      and returns_nothing(@tables.rows, cleared)
  }

  // Every protected row is still there, and a refusal changes nothing.
  claim every row in old @tables.rows { row.mark is :removable(_) or @tables.rows.has(row) }
  claim if fails { self == old self }

  // An open plan of removable rows isn't refused, if I give its code.
  claim if 1 <= number <= old @plans.size
      and (old @plans)[number - 1] is :open_with_code(_, removals, its_code) {
    succeeds == (code == its_code and are_removable(old @tables.rows, removals))
  }

  if not 1 <= number <= @plans.size { fail Problem.invalid("there's no plan {number}") }
  remaining = match @plans[number - 1] {
    :open_with_code(cleared, removals, its_code) if code == its_code =>
      cleared_of(@tables, cleared, removals)
    :open_with_code(_, _, _) =>
      fail Problem.refused("that code isn't plan {number}'s. Check the preview, or make a new plan")
    :open_without_code(_, _) => fail Problem.refused(
      "plan {number} was saved by an earlier version, and has no code. Make a new plan"
    )
    :committed => fail Problem.refused("plan {number} is already committed")
    :outdated => fail Problem.refused(
      "the tables or the saved queries have changed since plan {number} was previewed. Make a new plan"
    )
  }

  removed = @tables.rows.size - remaining.rows.size
  @tables = remaining
  close_all(edit @plans)
  @plans[number - 1] = :committed
  removed
}

fn cleared_of(current: Tables, cleared: Query, removals: [RowId]) -> Tables {
  remaining = current.without(removals)
  if evaluate.has_answers(remaining.rows, cleared) { panic("an open plan clears its query") }
  remaining
}
