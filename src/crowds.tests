// Large random databases in which very many rows share a value, and a limit on the work that's done
// on them. A test counts CPU time in steps, so the limit is the same on every machine.
import random
import tasks
import ./tables { Entry, Mark, Tables }

// How many rows a crowd has. Work that grows with its square is far beyond the tests' limits.
const crowd_size = 2000

// Makes the tables t0 to t3, of two columns each. A table has a few single rows and a few crowds.
// In a crowd, one column or both count up from 0, and any other has a value that all the rows
// share.
pub fn random_tables(seed: u64) -> Tables {
  var rng = random.new(seed), stored = Tables.empty()
  words: List<Text> = ["a", "b", "count"]
  marks: List<Mark> = [:protected, :removable(1), :removable(2), :removable(10 * crowd_size)]
  for number in 0..4 {
    var entries = Map<List<Text>, Mark>()
    for _ in 0..3 {
      shape = List.filled_by(2, _ => copy words[rng.below(words.size)])
      mark = marks[rng.below(marks.size)]
      for at in 0..crowd_size {
        entries[shape.map(word => if word == "count" { "{at}" } else { "{word}" })] = mark
      }
    }

    table = stored.create("t{number}", ["left", "right"])
    _ = stored.put(table, entries.map((cells, mark) => Entry { cells, mark }))
  }

  stored
}

// Fails the test if the work takes longer than this.
pub fn within_limit<T: Owned + Copy, E: Copy>(most: Duration, work: fn() -> T fails E) -> T {
  tasks.isolated(limits: tasks.Limits { cpu: :total(most) }, work)
}
