import random
import ./model
import ./parser
import ./tables { Entry, RowId, Tables }

// Each letter is a variable, and each pair is a table.
table Shape   | head: Str | pairs: Str {
  ring        | "p, x"    | "pr rx bx bp"
  ring_people | "p"       | "pr rx bx bp"
  triangle    | "p"       | "pr rx px"
  chain_ends  | "p, v"    | "pr rx xv"
}

fn Shape.source(self) -> Text {
  atoms = @pairs.words().map(pair => "{pair}({pair[..1]}, {pair[1..]})")
  "q({@head}) if {atoms.join(" and ")}"
}

// Tables and variables differ in size, and in some columns half of the rows have the same value.
fn Shape.random_tables(self, seed: u64) -> Tables {
  var rng = random.new(seed), stored = Tables.empty()
  ranges = Map.of(@pairs.bytes, letter => (letter, [1000, 1000, 100, 30][rng.below(4)]))
  for pair in @pairs.words() {
    columns = pair.bytes.map(letter => (ranges[letter], rng.below(3) == 0))
    entries = List.filled_by([1000, 1000, 100][rng.below(3)], _ => {
      cells = columns.map(((range, is_skewed)) => {
        if is_skewed and rng.below(2) == 0 { Text("0") } else { "{rng.below(range)}" }
      })

      Entry { cells }
    })

    table = stored.create(pair, ["left", "right"])
    _ = stored.put(table, entries)
  }

  stored
}

// How many rows a plain join visits in this order. It stops counting soon after `most`.
fn visits(rows: [Row], pattern: Pattern, order: [Size], kept: Size, most: Int) -> Int {
  var partial: Set<List<Str>> = Set.of([List.filled(pattern.variable_count, "")]), count = 0
  for step, at in order {
    variables = pattern.atoms[at].variables()
    known = pattern.open_variables(order[..step], kept)
    open = pattern.open_variables(order[..step + 1], kept)
    var fitting = Map<List<Str>, List<RowId>>(), longer = Set<List<Str>>()
    for id, row in rows {
      if row.table != pattern.atoms[at].table { continue }
      key = List.filled_by(2, n => if known.has(variables[n]) { row.cells[n][..] } else { "" })
      fitting.get_or_insert(key, []).push(id)
    }

    for values in partial {
      ids = fitting.get(variables.map(variable => values[variable])) else continue
      count += ids.size
      if count > most { return count }
      for id in ids {
        longer.add(List.filled_by(values.size, variable => {
          if not open.has(variable) { return "" }
          if variables.find(variable) is some(n) { rows[id].cells[n][..] } else { values[variable] }
        }))
      }
    }

    partial = longer
  }

  count
}

test "no other order is far quicker, however unevenly the values are spread" {
  set_time_limit(120s)
  shape = each(Shape.all)
  stored = shape.random_tables(u64(each(0..100)))
  query = parser.parse(shape.source(), stored)
  pattern = query.patterns[0]
  kept = query.columns.size
  chosen = best_order(stored.rows, pattern, kept)

  // Any order has to read each row once.
  far_less = visits(stored.rows, pattern, chosen, kept, Int.max_value()) / 3 - stored.rows.size
  for other in model.orders_of(chosen) {
    expect visits(stored.rows, pattern, other, kept, far_less) >= far_less
  }
}
