// fewest FOLDER COMMAND
//
// Reads the command line, and runs the command on the database in the folder.
import cli
import io
import system
import ./commands
import ./problem { Problem }
import ./store
import ./table_csv
import ./tables { Cost, Entry, Filter, Mark }

// Finds a cheap set of rows whose removal empties a query's result.
data Options {
  folder: cli.File,  // where the database is kept
  command: Command,
}

type Command =
  | init  // make an empty database
  | create(table: Text, columns: List<Text>)  // make a table
  | insert(table: Text, values: List<Text>, Insert)  // add one row
  | load(table: Text, file: cli.FileOrDash, Load)  // add, mark or replace rows from a CSV file
  | allow(table: Text, Allow)  // let rows be removed, at a cost
  | protect(table: Text, Protect)  // forbid removing rows
  | delete(table: Text, Delete)  // remove rows by hand, unless one is protected
  | show(table: Text)  // print a table as CSV
  | tables  // list the tables
  | define(query: Text)  // save a query: 'NAME(x) if TABLE(x, y) and TABLE+(y, "value") or ...'
  | forget(name: Text)  // remove a saved query
  | queries  // list the saved queries
  | run(name: Text)  // print a saved query's result as CSV
  | why(name: Text, values: List<Text>)  // show the rows behind one row of that result
  | plan(name: Text)  // preview removals that would empty a saved query
  | commit(number: Int, code: cli.AnyText)  // make a previewed plan's removals

data Insert {
  cost: Cost?,  // let the row be removed, at this cost
}

data Load {
  replace: Bool,  // also remove the rows that the file doesn't have. Refused if one is protected
}

data Allow {
  cost: Cost,                   // what it costs to remove each row
  filters: List<(Text, Text)>,  // only the rows that have this value
}

data Protect {
  filters: List<(Text, Text)>,  // only the rows that have this value
}

data Delete {
  filters: List<(Text, Text)>,  // the rows that have this value
  all: Bool,                    // every row of the table
} where all == filters.is_empty(), "give either --where or --all"

Options is cli.Cli { folder as "FOLDER", command as "COMMAND" }
Allow is cli.Cli { filters as "--where COLUMN=VALUE" }
Protect is cli.Cli { filters as "--where COLUMN=VALUE" }
Delete is cli.Cli { filters as "--where COLUMN=VALUE" }

// An argument arrives with escapes for its stray bytes, and for any character that looks like such
// an escape. Returns the text that was typed, if that's UTF-8.
fn typed(argument: Str) -> Text? { system.raw_name_bytes(argument).into_text() }

fn to_store(argument: Str) -> Text {
  typed(argument) else fail Problem.invalid("an argument isn't UTF-8")
}

// Earlier versions stored an argument with its escapes, and the same argument still finds that.
fn to_find(folder: Path, argument: Str) -> Text {
  text = typed(argument) else return argument
  if text == argument or store.load(folder).tables.has_text(argument) { argument } else { text }
}

fn filters_of(folder: Path, pairs: [(Text, Text)]) -> List<Filter> {
  pairs.map(((column, value)) => Filter {
    column: to_find(folder, column),
    value: to_find(folder, value),
  })
}

fn read_text(file: cli.FileOrDash) -> Text {
  contents = io.reader_or_stdin(file.path()).read_all() catch error {
    fail Problem.invalid("{error}")
  }

  contents.into_text() else fail Problem.invalid("the input isn't UTF-8")
}

// Nothing else changes a saved database, so the claims of `commands.apply` cover every command.
claim never uses files except [files.read, store.create, make_change]

fn make_change(folder: Path, change: commands.Change) -> Text {
  store.update(folder, (edit database) => commands.apply(edit database, change))
}

// Returns what to print.
fn run(folder: Path, command: Command) -> Text {
  match command {
    :init => {
      store.create(folder)
      "Made an empty database.\n"
    }
    :create(table, columns) =>
      make_change(folder, :create(to_store(table), columns.map(column => to_store(column))))
    :insert(table, values, insert) => {
      mark = insert.cost.map(cost => Mark.removable(cost))
      cells = values.map(value => to_store(value))
      make_change(folder, :insert(to_store(table), Entry { cells, mark }))
    }
    :load(table, file, load) => {
      sheet = table_csv.parse(read_text(file))
      make_change(folder, if load.replace { :replace(table, sheet) } else { :load(table, sheet) })
    }
    :allow(table, allow) =>
      make_change(folder, :mark(table, filters_of(folder, allow.filters), :removable(allow.cost)))
    :protect(table, protect) =>
      make_change(folder, :mark(table, filters_of(folder, protect.filters), :protected))
    :delete(table, delete) =>
      make_change(folder, :delete(table, filters_of(folder, delete.filters)))
    :show(table) => commands.show(store.load(folder), table)
    :tables => commands.list_tables(store.load(folder))
    :define(source) => make_change(folder, :define(to_store(source)))
    :forget(name) => make_change(folder, :forget(name))
    :queries => commands.list_queries(store.load(folder))
    :run(name) => commands.run(store.load(folder), name)
    :why(name, values) =>
      commands.explain(store.load(folder), name, values.map(value => to_find(folder, value)))
    :plan(name) => make_change(folder, :plan(name))
    :commit(number, code) => make_change(folder, :commit(number, code.text()))
  }
}

fn main() -> u8 {
  // All that a command reports is printed, or else the exit code is 4.
  claim after run(_, _) returned _ { io.write_stdout called }
  claim before io.write_stdout(printed) { last run returned report and printed == report.bytes }
  claim (result == 4) == (io.write_stdout failed _)

  options = cli.read<Options>("fewest") catch error { return cli.report(error) }
  output = run(options.folder.path(), options.command) catch problem {
    return io.report(problem.exit_code(), "fewest: {system.unquoted_line(problem.message())}")
  }

  // Any other way of printing would exit with 141 if the reader had gone.
  io.write_stdout(output) catch error {
    return io.report(4, "fewest: the command was carried out, but its output was lost: {error}")
  }

  0
}
