// Large random databases in which very many rows share a value, and a limit on the work that's done
// on them. A test counts CPU time in steps, so the limit is the same on every machine.
import random
import tasks
import ./tables { Entry, Mark, Tables }

// How many rows a crowd has. Work that grows with its square is far beyond the tests' limits.
const crowd_size = 2000

// Makes the tables t0 to t3, of two columns each. A table has a few single rows and a few crowds.
// In a crowd, one column or both count up from 0, and any other has a value that all the rows
// share.
pub fn random_tables(seed: u64) -> Tables {
  var rng = random.new(seed), stored = Tables.empty()
  words: List<Text> = ["a", "b", "count"]
  marks: List<Mark> = [:protected, :removable(1), :removable(2), :removable(10 * crowd_size)]
  for number in 0..4 {
    var entries = Map<List<Text>, Mark>()
    for _ in 0..3 {
      shape = List.filled_by(2, _ => copy words[rng.below(words.size)])
      mark = marks[rng.below(marks.size)]
      for at in 0..crowd_size {
        entries[shape.map(word => if word == "count" { "{at}" } else { "{word}" })] = mark
      }
    }

    table = stored.create("t{number}", ["left", "right"])
    _ = stored.put(table, entries.map((cells, mark) => Entry { cells, mark }))
  }

  stored
}

// Fails the test if the work takes longer than this.
pub fn within_limit<T: Owned + Copy, E: Copy>(most: Duration, work: fn() -> T fails E) -> T {
  tasks.isolated(limits: tasks.Limits { cpu: :total(most) }, work)
}

// Makes the tables of README.md's `conflicts`, for a crowd of people. Each is staff and has a post
// of her own. There are a few kinds of purchase, each with its own buyers and approvers.
pub fn random_town(seed: u64) -> Tables {
  var rng = random.new(seed)
  var assigned = List<List<Text>>(), delegated = List<List<Text>>()
  var may_order = List<List<Text>>(), may_approve = List<List<Text>>()
  shape = rng.below(3)
  for person in 0..crowd_size {
    assigned.extend([["{person}", "staff"], ["{person}", "post{person}"]])

    // Departments of 5 delegate in rings, or all are in one line, or all act for the head.
    from = [person - person % 5 + (person + 1) % 5, max(person - 1, 0), 0][shape]
    delegated.push(["{from}", "{person}"])
  }

  counts = [1, 5, crowd_size / 10, crowd_size]
  for kind in 0..3 {
    (count, buyer, approver) = (counts[rng.below(4)], rng.below(3), rng.below(3))
    for at in 0..count {
      may_order.push([["staff", "post{at}", "vacant"].map(role => role)[buyer], "{kind}-{at}"])
    }

    for at in 0..counts[rng.below(4)] {
      boss = ["0", "treasurer", "{at}"].map(name => name)[approver]
      may_approve.push([boss, "{kind}-{if approver == 2 { at % count } else { at }}"])
    }
  }

  var stored = Tables.empty()
  for (name, rows) in [
    ("assigned", assigned),
    ("may_order", may_order),
    ("may_approve", may_approve),
    ("delegated", delegated),
  ] {
    table = stored.create(name, ["left", "right"])
    _ = stored.put(table, rows.map(cells => Entry { cells }))
  }

  stored
}
