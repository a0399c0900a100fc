// fewest FOLDER COMMAND
//
// Reads the command line, and runs the command on the database in the folder.
import cli
import io
import system
import ./commands
import ./store
import ./tables { Cost, Mark }

// Finds a cheap set of rows whose removal empties a query's result.
data Options {
  folder: cli.File,  // where the database is kept
  command: Command,
}

type Command =
  | init                                             // make an empty database
  | create(table: Text, columns: List<Text>)         // make a table
  | insert(table: Text, values: List<Text>, Insert)  // add one row
  | tables                                           // list the tables

data Insert {
  cost: Cost?,  // let the row be removed, at this cost
}

Options is cli.Cli { folder as "FOLDER", command as "COMMAND" }

// Returns what to print.
fn run(folder: Path, command: Command) -> Text {
  match command {
    :init => {
      store.create(folder)
      "Made an empty database.\n"
    }
    :create(table, columns) =>
      store.update(folder, (edit db) => commands.create(edit db, table, columns))
    :insert(table, values, insert) => {
      mark = insert.cost.map(cost => Mark.removable(cost))
      store.update(folder, (edit db) => commands.insert(edit db, table, values, mark))
    }
    :tables => commands.list_tables(store.load(folder))
  }
}

fn main() -> u8 {
  options = cli.read<Options>("fewest") catch error { return cli.report(error) }
  output = run(options.folder.path(), options.command) catch problem {
    return io.report(problem.exit_code(), "fewest: {system.unquoted_line(problem.message())}")
  }

  io.with_stdout(add => add(output)) catch error {
    return io.report(4, "fewest: the command was carried out, but its output was lost: {error}")
  }

  0
}
